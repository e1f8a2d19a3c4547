// The words that lie over the storm: what they say, and what they keep clear of.
import shading { vec2 }
import test_tabs { BoundingBox, css, wait }
import ./browsing {
  frame, layout_of, open_storm, point_at, rect_of, text_of, twin_after, water_figures,
}

with test_tabs

fn milligrams_in(figure: Str) -> Int {
  figure.replace(",", "").replace(".", "").replace(" g", "").to_int() else panic("not a mass")
}

test "the water that's shown adds up to the milligram, and the gauges follow the storm" {
  set_time_limit(5m)
  tab = open_storm()
  tally = twin_after(0).storm.water.tally()
  expect tab.texts(css("#water dt")) == ["Droplets", "+ Ice", "+ Fallen rain", "= Always"]
  expect water_figures(tab).map(milligrams_in)
    == [tally.droplets, tally.ice, tally.rain, 30_000_000]
  expect text_of(tab, "#hint").starts_with("Hold and drag the amber core")
  for (label, height) in [(".isotherm.white", 6), (".isotherm.clear", 3)] {
    box = rect_of(tab, label)
    expect 0 < layout_of(tab).to_window(vec2(0, F32(height))).y - box.at.y - box.size.y < 6
  }

  point_at(tab, layout_of(tab).to_window(vec2(0, 7)))
  tab.pointer_down()
  wait(6s)
  figures = water_figures(tab).map(milligrams_in)
  expect figures[..3].sum() == 30_000_000 and figures[1] != tally.ice
  expect text_of(tab, "#hint").starts_with("Updraft 46 m/s · largest stone aloft ")
}

test "on a phone, the bench is below the storm and nothing covers the fallen stones" {
  set_time_limit(5m)
  tab = open_storm(390, 800)
  (stage, bench, water) = (rect_of(tab, "#stage"), rect_of(tab, "#bench"), rect_of(tab, "#water"))
  expect stage.size.y <= bench.at.y and bench.at.y + bench.size.y <= 800 and bench.size.x <= 390
  expect layout_of(tab).to_window(vec2(0, -0.7)).y < water.at.y
  expect layout_of(tab).to_window(vec2(0, 13)).y > 0 and layout_of(tab).slice.radius() > 60
}

test "on a small phone that's held sideways, the count of the water stays off the bench" {
  set_time_limit(5m)
  tab = open_storm(568, 320)
  bench = tab.bounding_box(css("#bench"))
  expect tab.bounding_boxes(css("#water dd")).all(figure => not figure.overlaps(bench))
}

test "in a window of any usual size, the figures stand apart on the stage, below the fallen stones" {
  set_time_limit(10m)
  tab = open_storm(400, 700)
  sizes = [(320, 560), (360, 640), (480, 320), (568, 320), (600, 560), (667, 375), (1280, 720)]
  for (width, height) in sizes {
    tab.resize(width, height)
    wait(frame)
    stage = rect_of(tab, "#stage")
    figures = tab.bounding_boxes(css("#water dl > div"))
    expect figures.size == 4
    for k, figure in figures {
      expect F32(figure.x + figure.width) <= stage.size.x
      expect F32(figure.y) > layout_of(tab).to_window(vec2(0, -0.6)).y
      padded = BoundingBox { ..figure, width: figure.width + 4.0 }
      expect figures[k + 1..].all(later => not later.overlaps(padded))
    }
  }
}

// A test can only read the canvas's own colors, so the plates themselves were checked by eye.
test "the hint's plate covers neither a button nor the core, in a window of any usual size" {
  set_time_limit(5m)
  tab = open_storm(400, 700)
  tab.press("p")
  core = twin_after(0).storm.updraft.core
  for (width, height) in [(320, 560), (390, 800), (480, 320), (568, 320), (667, 375), (1280, 720)] {
    tab.resize(width, height)
    wait(frame)
    plate = rect_of(tab, "#hint span")
    expect plate.at.y + plate.size.y < layout_of(tab).to_window(core + vec2(0, 0.5)).y

    buttons = rect_of(tab, "#controls")
    expect plate.at.x + plate.size.x <= buttons.at.x or plate.at.y >= buttons.at.y + buttons.size.y
  }
}
