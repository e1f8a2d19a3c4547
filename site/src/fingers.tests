// Fingers on a touch screen: several on the storm, and a first or a second on the buttons.
import shading { vec2 }
import test_tabs { BrowserTab, becomes_true, css, role, wait }
import ./browsing {
  frame, layout_of, open_storm, point_at, put_finger, rect_of, ring_name, slide_finger, summary,
  wind_speed,
}

with test_tabs

const pause = "#controls button:nth-of-type(2)"

fn tap(tab: BrowserTab, selector: Str) {
  put_finger(tab, rect_of(tab, selector).center(), finger: 2)
  tab.finger_up(finger: 2)
  wait(frame)
}

fn expect_core_held(tab: BrowserTab) {
  wait(4s)
  expect wind_speed(tab) >= 45
}

test "the core is let go when the finger that holds it lifts, and not when an earlier one does" {
  set_time_limit(5m)
  tab = open_storm(400, 700)
  put_finger(tab, vec2(150, 200), finger: 1)
  put_finger(tab, vec2(200, 200), finger: 2)
  tab.finger_up(finger: 1)
  wait(4s)
  expect wind_speed(tab) >= 45

  tab.finger_up(finger: 2)
  wait(4s)
  expect wind_speed(tab) < 38
}

test "a second finger that presses a fallen stone doesn't make the first let go of the core" {
  set_time_limit(5m)
  tab = open_storm(400, 700)
  ground = layout_of(tab).to_window(vec2(0, -0.2))
  put_finger(tab, vec2(200, 200), finger: 1)
  put_finger(tab, ground, finger: 2)
  tab.finger_up(finger: 2)
  wait(4s)
  expect wind_speed(tab) >= 45
}

test "a finger can tap Follow, by itself or while another goes on holding the core" {
  set_time_limit(5m)
  tab = open_storm(400, 700)
  button = rect_of(tab, "#controls [aria-label=Follow]").center()
  for is_following in ["true", "false"] {
    tab.tap("Follow")
    wait(frame)
    expect tab.attribute("Follow", "aria-pressed") == is_following
  }

  put_finger(tab, vec2(200, 200), finger: 1)
  put_finger(tab, button, finger: 2)
  tab.finger_up(finger: 2)
  wait(4s)
  expect tab.attribute("Follow", "aria-pressed") == "true" and wind_speed(tab) >= 45
}

test "a finger pauses and resumes the storm, by itself or while another holds the core" {
  set_time_limit(5m)
  tab = open_storm(400, 700, has_touch_screen: true)
  for is_core_held in [false, true] {
    if is_core_held { put_finger(tab, vec2(200, 200)) }
    for label in ["Resume", "Pause"] {
      tap(tab, pause)
      expect tab.name_of(css(pause)) == label
    }
  }

  expect_core_held(tab)
}

test "a second finger turns one ring, opens a stone from the tray, and opens the help" {
  set_time_limit(5m)
  tab = open_storm(400, 700, has_touch_screen: true)
  put_finger(tab, vec2(200, 200))
  wait(frame)
  expect ring_name(tab) == "Ring 3 of 9: clear ice"

  tap(tab, "[aria-label='Outer ring']")
  expect ring_name(tab) == "Ring 4 of 9: white ice"

  tap(tab, "#tray button:first-of-type")
  expect summary(tab).starts_with("2.6 cm · 8.107 g")

  tap(tab, "[aria-label=Help]")
  expect tab.count(role(:dialog)) == 1
  expect_core_held(tab)

  tab.finger_up()
  wait(4s)
  expect tab.count(role(:dialog)) == 1 and wind_speed(tab) < 38
}

// The mouse holds the core for a lone finger, and a finger holds it for the others.
type Presser = mouse | lone_finger | second_finger

fn press_with(tab: BrowserTab, presser: Presser, target: Str, x: F64, y: F64) {
  if presser == :mouse {
    tab.point_at(target, x, y)
    tab.pointer_down()
    tab.pointer_up()
  } else {
    tab.finger_down(target, x, y, finger: 2)
    tab.finger_move(target, x + 3.0, y + 2.0, finger: 2)
    tab.finger_up(finger: 2)
  }

  wait(frame)
}

// Presses each button that the page has while a record's notice is up, and the help's own. Returns
// all that the page showed after each, and then before and after the core was let go.
fn screens_after_each_button(presser: Presser) -> List<Text> {
  tab = open_storm(400, 700, remembered: "", has_touch_screen: true)
  expect becomes_true(40s, () => tab.count(css(".toast")) == 1)
  wait(frame * 5)
  if presser == :lone_finger {
    point_at(tab, vec2(200, 200))
    tab.pointer_down()
  } else {
    put_finger(tab, vec2(150, 200))
    slide_finger(tab, vec2(200, 200))
  }

  var screens = List<Text>()
  for box in tab.bounding_boxes(css("button")) {
    press_with(tab, presser, css("main"), box.x + box.width / 2.0, box.y + box.height / 2.0)
    screens.push(tab.screen())
    if tab.count(role(:dialog)) == 0 { continue }
    tab.focus("Back to the storm")
    press_with(tab, presser, "Back to the storm", 20.0, 20.0)
    screens.push(tab.screen())
  }

  tab.press("p")
  wait(6s)
  screens.push(tab.screen())
  if presser == :lone_finger { tab.pointer_up() } else { tab.finger_up() }
  wait(4s)
  screens.push(tab.screen())
  tab.close()
  screens
}

test "each button does for a tap just what it does for a click, and leaves the core held" {
  set_time_limit(10m)
  clicked = screens_after_each_button(:mouse)
  expect clicked.size == 14
  expect clicked[12].contains("Updraft 46 m/s") and not clicked[13].contains("Updraft 4")
  for presser in [Presser.lone_finger, :second_finger] {
    for k, screen in screens_after_each_button(presser) { expect screen == clicked[k] }
  }
}

test "a finger that slides off a button doesn't press it, and one that outstays the other does" {
  set_time_limit(5m)
  tab = open_storm(400, 700, has_touch_screen: true)
  put_finger(tab, vec2(200, 200))
  put_finger(tab, rect_of(tab, pause).center(), finger: 2)
  slide_finger(tab, rect_of(tab, "[aria-label=Help]").center(), finger: 2)
  tab.finger_up(finger: 2)
  wait(frame)
  expect tab.name_of(css(pause)) == "Pause" and tab.count(role(:dialog)) == 0

  // The button's icon changes under the finger meanwhile.
  put_finger(tab, rect_of(tab, pause).center(), finger: 2)
  tab.press("p")
  tab.finger_up()
  wait(1s)
  expect tab.name_of(css(pause)) == "Resume"

  tab.finger_up(finger: 2)
  wait(frame)
  expect tab.name_of(css(pause)) == "Pause"
}

test "a lone finger's slow tap acts once, and one that scrolls the help doesn't close it" {
  set_time_limit(5m)
  tab = open_storm(400, 700, has_touch_screen: true)
  put_finger(tab, rect_of(tab, pause).center())
  wait(2s)
  tab.finger_up()
  wait(frame)
  expect tab.name_of(css(pause)) == "Resume"

  tab.tap("Help")
  tab.focus("Back to the storm")
  tab.finger_down("Back to the storm", 20.0, 5.0)
  tab.finger_move("Back to the storm", 20.0, 35.0)
  wait(1s)
  tab.finger_up()
  wait(frame)
  expect tab.count(role(:dialog)) == 1
}
