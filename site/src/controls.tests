// The pause, the help and the arrow keys.
import shading { Vec2 }
import test_tabs { BrowserTab, role, wait }
import ./bench/words
import ./browsing {
  draw_frame, frame, has_core_at, open_storm, rect_of, summary, text_of, twin_after, water_figures,
}
import ./world { World, run_as_page }

with test_tabs

test "the storm can be paused, and the help lists the keys" {
  set_time_limit(5m)
  tab = open_storm()
  tab.click("Pause")
  wait(frame)
  figures = water_figures(tab)
  wait(1s)
  expect water_figures(tab) == figures

  tab.press("p")
  wait(1s)
  expect water_figures(tab) != figures and tab.is_visible("Pause")

  tab.press("?")
  expect tab.has_text(role(:dialog), "Cut the largest stone on the ground")
  expect tab.has_text(role(:dialog), "Follow picks the stone nearest the core, or you can pause")
  expect tab.has_text(role(:dialog), "For rings, hold it at the white-ice line.")
  expect tab.has_text(role(:dialog), "This browser keeps the tray")
  tab.click("Back to the storm")
  expect tab.count(role(:dialog)) == 0
}

test "in a short window, the help opens at its top" {
  set_time_limit(5m)
  tab = open_storm(667, 375)
  tab.press("?")
  wait(frame * 3)
  expect rect_of(tab, "dialog h2").at.y > rect_of(tab, "dialog").at.y
}

test "the keys steer the core and send for a stone" {
  set_time_limit(5m)
  tab = open_storm()
  storm = twin_after(0).storm
  largest = storm.water.stone(storm.fallen_largest() else panic("some hail has fallen"))
  tab.press("c")
  tab.press("up")
  wait(4s)
  expect summary(tab).contains(words.grams(largest.mass))
  expect text_of(tab, "#hint").starts_with("Updraft")
}

test "each arrow key moves the core its own way, and the gauge shows the largest stone aloft" {
  set_time_limit(20m)
  tab = open_storm()
  var twin = twin_after(0)
  start = twin.storm.updraft.core
  press_arrow(tab, edit twin, "left", vec2(-1, 0), 6)
  press_arrow(tab, edit twin, "down", vec2(0, -1), 4)
  wait(frame * 14)
  draw_frame(tab)
  run_as_page(edit twin, frame * 15)
  expect has_core_at(tab, start + vec2(-2.1, -1.4)) and not has_core_at(tab, start)

  widths = twin.storm.hail.aloft
    .map(flier => twin.storm.water.stone(flier.id).mass)
    .sorted()
    .map(words.width)
  expect widths.first() != widths.last()
  expect text_of(tab, "#hint").ends_with(" · largest stone aloft {widths[widths.size - 1]}")

  press_arrow(tab, edit twin, "right", vec2(1, 0), 12)
  press_arrow(tab, edit twin, "up", vec2(0, 1), 2)
  wait(frame * 14)
  draw_frame(tab)
  expect has_core_at(tab, start + vec2(2.1, -0.7))
    and not has_core_at(tab, start + vec2(-2.1, -1.4))
}

fn press_arrow(tab: BrowserTab, edit twin: World, key: Str, way: Vec2, times: Int) {
  for _ in 0..times {
    tab.press(key)
    twin.handle(:nudge(way))
  }
}
