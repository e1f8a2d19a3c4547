import json
import test_tabs { BoundingBox, BrowserTab, becomes_true, css, wait }
import ./bench/saved_tray { tray_of }
import ./browsing {
  brightness, color_near, color_of, draw_frame, frame, is_amber, is_blue_sky, is_ice_blue, is_white,
  layout_of, open_storm, point_at, put_finger, rect_of, slide_finger, text_of, tray_widths,
  twin_after, water_figures,
}
import ./storm/hail
import ./storm/storm { Fallen, Storm }
import ./world { World, run_as_page }

with test_tabs

// Opening the page and drawing it are slow, so one picture serves for all of these.
test "the first screen shows the cloud, the land, the hail and the watcher" {
  set_time_limit(5m)
  tab = open_storm()
  draw_frame(tab)
  twin = twin_after(1)
  expect_cloud(tab)
  expect_land(tab)
  expect_hail(tab, twin.storm)
  expect_trail(tab, twin.storm)
  expect_air(tab, twin.storm)
  expect_watcher(tab, twin.watcher.pose.at)
}

// The cloud stands in a blue sky, with a sunlit flank and a dark base.
fn expect_cloud(tab: BrowserTab) {
  expect is_blue_sky(color_near(tab, vec2(7, 7.5)))
  expect color_near(tab, vec2(-3.2, 8.5)).r > 150
  expect brightness(color_near(tab, vec2(4, 2.5))) < 80
}

// There's a field, a pond and a barn, and it's gloomy under the cloud.
fn expect_land(tab: BrowserTab) {
  (field, pond) = (color_near(tab, vec2(-7, -0.8)), color_near(tab, vec2(4.6, -1.05)))
  expect field.g > field.b + 20 and pond.b > pond.g + 10
  expect brightness(color_near(tab, vec2(-4.75, 0.55))) < 40
  expect brightness(color_near(tab, vec2(3.5, 1.1)))
    < brightness(color_near(tab, vec2(-7.5, 1.1))) - 40
}

// Hail is white high up and blue lower down, circles an amber ring, and lies on the ground.
fn expect_hail(tab: BrowserTab, storm: Storm) {
  large = storm.hail.aloft.filter(flier => storm.water.stone(flier.id).mass > 3000)
  (high, low) = (large.filter(one => one.at.y > 6.3), large.filter(one => 3 < one.at.y < 5.7))
  expect high.size >= 2 and high.all(flier => is_white(color_near(tab, flier.at)))
  expect low.size >= 2 and low.all(flier => color_near(tab, flier.at).b > 200)
  expect low.count(flier => is_ice_blue(color_near(tab, flier.at))) > low.size / 2
  expect [14, 15, 16, 17, 18].any(k => {
    is_amber(color_near(tab, storm.updraft.core + vec2(F32(k) / 36, 0)))
  })

  lying = storm.fallen.filter(stone => 2 < stone.age < stone.lifetime - 3)
  expect lying.size >= 2 and lying.all(stone => brightness(color_near(tab, stone.at())) > 130)
}

// The heaviest stone in the clear ice leaves a blue trail along its latest waypoints.
fn expect_trail(tab: BrowserTab, storm: Storm) {
  low = storm.hail.aloft.filter(flier => 3 < flier.at.y < 5)
  heaviest = low.max_by(flier => storm.water.stone(flier.id).mass) else panic("none is that low")
  path = storm.water.stone(heaviest.id).path
  expect is_ice_blue(color_near(tab, hail.position_of(path[path.size - 9].place)))
}

// The brightness of a row of points, a pixel or so apart.
fn row_from(tab: BrowserTab, start: Vec2) -> List<Int> {
  first = layout_of(tab).to_window(start)
  List.filled_by(24, k => brightness(color_of(tab, first + vec2(F32(k) * 1.3, 0))))
}

fn contrast(row: [Int]) -> Int { (row.max() else 0) - (row.min() else 0) }

fn roughness(row: [Int]) -> Int {
  List.filled_by(row.size - 1, k => (row[k + 1] - row[k]).abs()).sum()
}

// Open sky is smooth, but there are dashes at the two heights, streaks in the core and in the rain,
// and a low sun.
fn expect_air(tab: BrowserTab, storm: Storm) {
  expect contrast(row_from(tab, vec2(7, 7))) < 6
  expect contrast(row_from(tab, vec2(7, 6))) > 15
  expect contrast(row_from(tab, vec2(4, 3))) > 15
  expect roughness(row_from(tab, storm.updraft.core + vec2(-0.4, 2.6))) > 100
  expect contrast(row_from(tab, vec2(3, 1.2))) > 10
  expect brightness(color_near(tab, vec2(-8.3, 1.05))) > 230
}

// She wears a yellow coat, and carries a red umbrella.
fn expect_watcher(tab: BrowserTab, feet: Vec2) {
  coat = color_near(tab, feet + vec2(-0.08, 0.5))
  umbrella = color_near(tab, feet + vec2(0, 1.33))
  expect coat.r > 170 and coat.g > 120 and coat.b < 80
  expect umbrella.r > 150 and umbrella.g < 80
}

test "the cloud's tower follows a drag" {
  set_time_limit(5m)
  tab = open_storm()
  point_at(tab, layout_of(tab).to_window(vec2(0, 6)))
  tab.pointer_down()
  point_at(tab, layout_of(tab).to_window(vec2(5, 6)))
  wait(5s)
  draw_frame(tab)
  expect not is_blue_sky(color_near(tab, vec2(7, 7.5)))
  expect is_blue_sky(color_near(tab, vec2(-3, 7.5)))
}

fn milligrams_in(figure: Str) -> Int {
  figure.replace(",", "").replace(".", "").replace(" g", "").to_int() else panic("not a mass")
}

test "the water that's shown adds up to the milligram, and the gauges follow the storm" {
  set_time_limit(5m)
  tab = open_storm()
  tally = twin_after(0).storm.water.tally()
  expect tab.texts(css("#water dt")) == ["Droplets", "+ Ice", "+ Fallen rain", "= Always"]
  expect water_figures(tab).map(milligrams_in)
    == [tally.droplets, tally.ice, tally.rain, 30_000_000]
  expect text_of(tab, "#hint").starts_with("Hold and drag the amber core")
  for (label, height) in [(".isotherm.white", 6), (".isotherm.clear", 3)] {
    box = rect_of(tab, label)
    expect 0 < layout_of(tab).to_window(vec2(0, F32(height))).y - box.at.y - box.size.y < 6
  }

  point_at(tab, layout_of(tab).to_window(vec2(0, 7)))
  tab.pointer_down()
  wait(6s)
  figures = water_figures(tab).map(milligrams_in)
  expect figures[..3].sum() == 30_000_000 and figures[1] != tally.ice
  expect text_of(tab, "#hint").starts_with("Updraft 46 m/s · largest stone aloft ")
}

test "a record stone is announced" {
  set_time_limit(5m)
  tab = open_storm(400, 300)
  expect tab.count(css(".toast")) == 0
  expect becomes_true(40s, () => tab.has_text(css("main"), "A record stone: "))

  wait(frame)
  widest = tray_widths(tab).max_by(label => (label.size, label)) else panic("the tray is full")
  expect tab.has_text(css(".toast"), "A record stone: {widest} across!")
}

test "on a small phone, the core can be seen and dragged while a record is announced" {
  set_time_limit(5m)
  (width, height, core) = each((360, 640, vec2(159, 117)), (667, 331, vec2(136, 119)))
  tab = open_storm(width, height, has_touch_screen: true)
  wait(22.1s)
  expect tab.has_text(css(".toast"), "A record stone: 7.0 cm across!")

  ring = layout_of(tab).pixels_per_km() * 0.5
  expect not tab.bounding_box(css(".toasts"))
    .overlaps(box_between(core - vec2(ring, ring), core + vec2(ring, ring)))

  put_finger(tab, core)
  slide_finger(tab, core + vec2(30, 0))
  wait(frame)
  expect text_of(tab, "#hint").starts_with("Updraft")
}

fn box_between(from: Vec2, to: Vec2) -> BoundingBox {
  BoundingBox {
    x: F64(from.x),
    y: F64(from.y),
    width: F64(to.x - from.x),
    height: F64(to.y - from.y),
  }
}

// The core goes 5 km to each side and from 3 to 9.5 km up, and its ring is 0.62 km at most.
fn expect_notice_in_the_clear(tab: BrowserTab, width: Int, height: Int) {
  layout = layout_of(tab)
  reach = box_between(layout.to_window(vec2(-5.62, 10.12)), layout.to_window(vec2(5.62, 2.38)))
  notice = tab.bounding_box(css(".toasts"))
  buttons = tab.bounding_boxes(css("button:not(.toast button)"))
  expect not notice.overlaps(reach) and buttons.all(button => not notice.overlaps(button))
  expect 0.0 <= notice.x <= F64(width) - notice.width
  expect 0.0 <= notice.y <= F64(height) - notice.height
  expect not tab.overflows_horizontally(css(".toasts, .toast"))
}

// With so light a tray, two stones in a row are records. No time passes as the window is resized.
test "in a window of any shape, notices cover no button and no place that the core can reach" {
  set_time_limit(10m)
  light = json.encode(tray_of([(1, 1)]))
  tab = open_storm(400, 700, remembered: light, has_touch_screen: each(true, false))
  for (keys, width) in [("...", "4.0 cm"), ("c", "4.4 cm")] {
    for key in keys.chars { tab.press("{key}") }
    expect becomes_true(4s, () => tab.has_text(css("main"), "A record stone: {width} across!"))
  }

  wait(frame * 5)
  expect tab.has_text(css(".toasts[aria-live]"), "4.4 cm")
  for shows_help in [false, true] {
    if shows_help { tab.press("?") }
    for width in [320, 360, 480, 568, 667, 768, 1280, 2560] {
      for height in [240, 320, 331, 448, 449, 568, 600, 601, 640, 760, 1024, 1440] {
        tab.resize(width, height)
        if shows_help { tab.scroll_by(css("dialog"), 0.0, 9999.0) }
        expect_notice_in_the_clear(tab, width, height)
      }
    }
  }
}

test "lightning strikes, except for someone who has asked for less motion" {
  set_time_limit(5m)
  (frames, twin) = first_strike()
  tab = open_storm()
  wait(frame * frames)

  // The pause holds the bolt, so that it can be looked for twice.
  tab.press("p")
  draw_frame(tab)
  channel = twin.storm.lightning.sparks.filter(spark => spark.weight == 1 and spark.to.y < 1.6)
  lit = channel.count(spark => brightness(color_near(tab, spark.from.mix(spark.to, 0.5))) > 200)
  expect channel.size > 3 and lit == channel.size

  tab.set_reduced_motion(true)
  draw_frame(tab)
  expect channel.all(spark => brightness(color_near(tab, spark.from.mix(spark.to, 0.5))) < 150)
}

fn first_strike() -> (Int, World) {
  var twin = twin_after(0), frames = 0
  while twin.storm.lightning.flash() < 0.5 {
    run_as_page(edit twin, frame)
    frames += 1
  }

  (frames, twin)
}

test "on a phone, the bench is below the storm and nothing covers the fallen stones" {
  set_time_limit(5m)
  tab = open_storm(390, 800)
  (stage, bench, water) = (rect_of(tab, "#stage"), rect_of(tab, "#bench"), rect_of(tab, "#water"))
  expect stage.size.y <= bench.at.y and bench.at.y + bench.size.y <= 800 and bench.size.x <= 390
  expect layout_of(tab).to_window(vec2(0, -0.7)).y < water.at.y
  expect layout_of(tab).to_window(vec2(0, 13)).y > 0 and layout_of(tab).slice.radius() > 60
}

test "on a small phone that's held sideways, the count of the water stays off the bench" {
  set_time_limit(5m)
  tab = open_storm(568, 320)
  bench = tab.bounding_box(css("#bench"))
  expect tab.bounding_boxes(css("#water dd")).all(figure => not figure.overlaps(bench))
}

test "in a window of any usual size, the figures stand apart on the stage, below the fallen stones" {
  set_time_limit(10m)
  tab = open_storm(400, 700)
  sizes = [(320, 560), (360, 640), (480, 320), (568, 320), (600, 560), (667, 375), (1280, 720)]
  for (width, height) in sizes {
    tab.resize(width, height)
    wait(frame)
    stage = rect_of(tab, "#stage")
    figures = tab.bounding_boxes(css("#water dl > div"))
    expect figures.size == 4
    for k, figure in figures {
      expect F32(figure.x + figure.width) <= stage.size.x
      expect F32(figure.y) > layout_of(tab).to_window(vec2(0, -0.6)).y
      padded = BoundingBox { ..figure, width: figure.width + 4.0 }
      expect figures[k + 1..].all(later => not later.overlaps(padded))
    }
  }
}

// A test can only read the canvas's own colors, so the plates themselves were checked by eye.
test "the hint's plate covers neither a button nor the core, in a window of any usual size" {
  set_time_limit(5m)
  tab = open_storm(400, 700)
  tab.press("p")
  core = twin_after(0).storm.updraft.core
  for (width, height) in [(320, 560), (390, 800), (480, 320), (568, 320), (667, 375), (1280, 720)] {
    tab.resize(width, height)
    wait(frame)
    plate = rect_of(tab, "#hint span")
    expect plate.at.y + plate.size.y < layout_of(tab).to_window(core + vec2(0, 0.5)).y

    buttons = rect_of(tab, "#controls")
    expect plate.at.x + plate.size.x <= buttons.at.x or plate.at.y >= buttons.at.y + buttons.size.y
  }
}

// The marked stone is the heaviest, so it's drawn as large as any can be.
test "the tray's mark stands round its own stone, clear of its rings and its size" {
  set_time_limit(5m)
  saved = tray_of([(1, 300), (2, 2400), (3, 250), (4, 200), (5, 150)], marked: 2)
  tab = open_storm(400, 700, remembered: json.encode(saved))
  for (width, height) in [(1280, 760), (390, 800), (320, 560), (667, 375)] {
    tab.resize(width, height)
    wait(frame)
    slot = layout_of(tab).tray_slot(1)
    (mark, size) = (rect_of(tab, "#tray svg path"), rect_of(tab, "#tray .marked span"))
    expect (mark.center() - slot.center()).length() < 1 and mark.radius() >= slot.radius()
    expect mark.size.x < slot.size.x - 10 and mark.at.y + mark.size.y + 1 < size.at.y
  }
}
