import shading { vec2 }
import test_tabs { wait }
import ./browsing { click_at, open_desktop, summary }

test "a paused click on bare ground, far from any stone, does nothing" with test_tabs {
  set_time_limit(5m)
  tab = open_desktop()
  tab.press("p")
  click_at(tab, vec2(30, 690))
  wait(5s)
  expect tab.is_visible("Resume") and summary(tab).starts_with("6.7 cm · 142.749 g")
}
