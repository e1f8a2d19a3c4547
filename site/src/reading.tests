// Reading a cut stone on the page: naming its rings, holding one, and letting it go.
import shading { vec2 }
import test_tabs { BrowserTab, becomes_true, css, wait }
import ./browsing {
  click_at, frame, moment_shown, open_desktop, point_at, rect_of, ring_name, summary, text_of,
}

with test_tabs

test "the tray's first stone is a grape, and its second ring is clear" {
  set_time_limit(5m)
  tab = open_desktop()
  tab.press("p")
  tab.click(css("#tray button:first-of-type"))
  tab.press("]")
  wait(frame)
  expect text_of(tab, "#bench h2") == "As big as a grape"
  expect summary(tab) == "2.6 cm · 8.107 g · 2 trips up · 31 min"
  expect ring_name(tab) == "Ring 2 of 4: clear ice"
  expect text_of(tab, "#ring p")
    == "1.261 g of droplets spread out before freezing, 4.5 to 5.9 km up, at −9 to −19 °C."
}

fn ring_number(tab: BrowserTab) -> Int {
  ring_name(tab).words().list()[1].to_int() else panic("a ring has a number")
}

test "a ring's button holds it for a few seconds, and its key goes on holding it" {
  set_time_limit(5m)
  is_key = each(false, true)
  tab = open_desktop()
  tab.press("p")
  if is_key { tab.press("]") } else { tab.click("Outer ring") }
  wait(4s)
  expect ring_name(tab) == "Ring 4 of 9: white ice"

  wait(11s)
  expect if is_key { ring_number(tab) == 4 } else { ring_number(tab) > 4 }
}

test "a ring that a key holds is let go when the mouse leaves the chart" {
  set_time_limit(5m)
  tab = open_desktop()
  tab.press("p")
  tab.press("]")
  wait(8s)
  point_at(tab, rect_of(tab, "#chart").center())
  point_at(tab, vec2(5, 5))
  wait(4s)
  expect ring_number(tab) == 4

  wait(10s)
  expect ring_number(tab) > 4
}

test "dragging a core that's already held doesn't end reading, but a new press does" {
  set_time_limit(5m)
  tab = open_desktop()
  point_at(tab, vec2(464, 330))
  tab.pointer_down()
  wait(frame)
  tab.press("]")
  point_at(tab, vec2(520, 330))
  wait(15s)
  expect ring_name(tab) == "Ring 4 of 9: white ice"

  tab.pointer_up()
  tab.pointer_down()
  expect becomes_true(4s, () => summary(tab).starts_with("6.4 cm · 125.235 g"))
}

test "a mouse that rests in a corner of the face's box, off the stone, holds no ring" {
  set_time_limit(5m)
  tab = open_desktop()
  before = moment_shown(tab)
  tab.press("p")
  point_at(tab, rect_of(tab, "#slice").at + vec2(3, 3))
  wait(3s)
  expect moment_shown(tab) == before + 78
}
