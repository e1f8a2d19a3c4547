// The notice of a record stone, and its place in the window.
import json
import shading { Vec2, vec2 }
import test_tabs { BoundingBox, BrowserTab, becomes_true, css, wait }
import ./bench/saved_tray { tray_of }
import ./browsing {
  frame, layout_of, open_storm, put_finger, rect_of, slide_finger, text_of, tray_widths,
}

with test_tabs

test "a record stone is announced" {
  set_time_limit(5m)
  tab = open_storm(400, 300)
  expect tab.count(css(".toast")) == 0
  expect becomes_true(40s, () => tab.has_text(css("main"), "A record stone: "))

  wait(frame)
  widest = tray_widths(tab).max_by(label => (label.size, label)) else panic("the tray is full")
  expect tab.has_text(css(".toast"), "A record stone: {widest} across!")
}

test "on a small phone, the core can be seen and dragged while a record is announced" {
  set_time_limit(5m)
  (width, height, core) = each((360, 640, vec2(159, 117)), (667, 331, vec2(136, 119)))
  tab = open_storm(width, height, has_touch_screen: true)
  wait(22.1s)
  expect tab.has_text(css(".toast"), "A record stone: 7.0 cm across!")

  ring = layout_of(tab).pixels_per_km() * 0.5
  expect not tab.bounding_box(css(".toasts"))
    .overlaps(box_between(core - vec2(ring, ring), core + vec2(ring, ring)))

  put_finger(tab, core)
  slide_finger(tab, core + vec2(30, 0))
  wait(frame)
  expect text_of(tab, "#hint").starts_with("Updraft")
}

fn box_between(from: Vec2, to: Vec2) -> BoundingBox {
  BoundingBox {
    x: F64(from.x),
    y: F64(from.y),
    width: F64(to.x - from.x),
    height: F64(to.y - from.y),
  }
}

// The core goes 5 km to each side and from 3 to 9.5 km up, and its ring is 0.62 km at most.
fn expect_notice_in_the_clear(tab: BrowserTab, width: Int, height: Int) {
  layout = layout_of(tab)
  reach = box_between(layout.to_window(vec2(-5.62, 10.12)), layout.to_window(vec2(5.62, 2.38)))
  notice = tab.bounding_box(css(".toasts"))
  buttons = tab.bounding_boxes(css("button:not(.toast button)"))
  expect not notice.overlaps(reach) and buttons.all(button => not notice.overlaps(button))
  expect 0.0 <= notice.x <= F64(width) - notice.width
  expect 0.0 <= notice.y <= F64(height) - notice.height
  expect not tab.overflows_horizontally(css(".toasts, .toast"))
}

// With so light a tray, two stones in a row are records. No time passes as the window is resized.
test "in a window of any shape, notices cover no button and no place that the core can reach" {
  set_time_limit(10m)
  light = json.encode(tray_of([(1, 1)]))
  tab = open_storm(400, 700, remembered: light, has_touch_screen: each(true, false))
  for (keys, width) in [("...", "4.0 cm"), ("c", "4.4 cm")] {
    for key in keys.chars { tab.press("{key}") }
    expect becomes_true(4s, () => tab.has_text(css("main"), "A record stone: {width} across!"))
  }

  wait(frame * 5)
  expect tab.has_text(css(".toasts[aria-live]"), "4.4 cm")
  for shows_help in [false, true] {
    if shows_help { tab.press("?") }
    for width in [320, 360, 480, 568, 667, 768, 1280, 2560] {
      for height in [240, 320, 331, 448, 449, 568, 600, 601, 640, 760, 1024, 1440] {
        tab.resize(width, height)
        if shows_help { tab.scroll_by(css("dialog"), 0.0, 9999.0) }
        expect_notice_in_the_clear(tab, width, height)
      }
    }
  }
}

// The plate reaches four pixels past the figures, which take two rows in a window under 356 wide.
test "on a low stage, a notice covers the water's figures, whether they take one row or two" {
  set_time_limit(5m)
  tab = open_storm(400, 700, remembered: json.encode(tray_of([(1, 1)])))
  tab.press("c")
  expect becomes_true(4s, () => tab.count(css(".toast")) == 1)

  wait(frame * 5)
  for (width, height) in [(320, 560), (355, 700), (356, 700), (667, 375), (1280, 600)] {
    tab.resize(width, height)
    (notice, water) = (rect_of(tab, ".toast"), rect_of(tab, "#water"))
    expect notice.at.x.is_near(water.at.x - 4, 0.1) and notice.size.x.is_near(water.size.x + 8, 0.1)
    expect (notice.at.y + notice.size.y).is_near(water.at.y + water.size.y + 4, 0.1)
    expect water.at.y - 8 < notice.at.y <= water.at.y - 4
  }
}
