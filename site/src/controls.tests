import test_tabs { BrowserTab, css, role, wait }
import ./browsing { frame, open_storm, put_finger, rect_of, text_of, wind_speed }

with test_tabs

const pause = "#controls button:nth-of-type(2)"

fn tap(tab: BrowserTab, selector: Str) {
  put_finger(tab, rect_of(tab, selector).center(), finger: 2)
  tab.finger_up(finger: 2)
  wait(frame)
}

fn expect_core_held(tab: BrowserTab) {
  wait(4s)
  expect wind_speed(tab) >= 45
}

test "a finger pauses and resumes the storm, by itself or while another holds the core" {
  set_time_limit(5m)
  tab = open_storm(400, 700, has_touch_screen: true)
  for is_core_held in [false, true] {
    if is_core_held { put_finger(tab, vec2(200, 200)) }
    for label in ["Resume", "Pause"] {
      tap(tab, pause)
      expect tab.name_of(css(pause)) == label
    }
  }

  expect_core_held(tab)
}

test "a second finger turns one ring, opens a stone from the tray, and opens the help" {
  set_time_limit(5m)
  tab = open_storm(400, 700, has_touch_screen: true)
  put_finger(tab, vec2(200, 200))
  wait(frame)
  expect text_of(tab, "#ring h3") == "Ring 3 of 9: clear ice"

  tap(tab, "[aria-label='Outer ring']")
  expect text_of(tab, "#ring h3") == "Ring 4 of 9: white ice"

  tap(tab, "#tray button:first-of-type")
  expect text_of(tab, "#bench hgroup p").starts_with("2.6 cm · 8.107 g")

  tap(tab, "[aria-label=Help]")
  expect tab.count(role(:dialog)) == 1
  expect_core_held(tab)
}
