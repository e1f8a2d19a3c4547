import test_tabs { wait }
import ./browsing { click_at, frame, moment_shown, open_desktop, rect_of, ring_name, text_of }

with test_tabs

test "after a click on the chart, an arrow key moves along it and doesn't steer" {
  set_time_limit(5m)
  tab = open_desktop()
  tab.press("p")
  click_at(tab, rect_of(tab, "#chart").center())
  wait(frame)
  expect moment_shown(tab) == 292 and ring_name(tab) == "Ring 5 of 9: clear ice"

  tab.press("right")
  wait(frame)
  expect moment_shown(tab) == 293 and tab.is_visible("Resume")
  expect text_of(tab, "#hint") == "Hold and drag the amber core to keep hail aloft."
}
