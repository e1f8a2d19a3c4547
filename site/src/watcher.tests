import test_tabs { wait }
import ./browsing { open_desktop, summary, tray_widths }

test "sending her for the largest stone resumes a paused storm" with test_tabs {
  set_time_limit(5m)
  tab = open_desktop()
  tab.press("p")
  tab.press("c")
  wait(5s)
  expect tab.is_visible("Pause") and summary(tab).starts_with("4.4 cm · 39.386 g")
  expect tray_widths(tab) == ["3.4 cm", "5.9 cm", "6.5 cm", "6.7 cm", "4.4 cm"]
}
