// The chart of a stone's journey: its labels, its scale, and moving along it.
import shading { direction }
import test_tabs { BrowserTab, css, wait }
import ./bench/specimen { Specimen }
import ./browsing {
  brightness, click_at, color_near, color_of, draw_frame, frame, grow_and_cut, is_white,
  moment_shown, open_desktop, open_storm, put_finger, rect_of, ring_name, slide_finger, text_of,
  turn_to_moment, twin_after,
}
import ./reading { expect_rings, width_of }
import ./storm/hail
import ./storm/storm { Fallen, Storm }

with test_tabs

// Each label is level with its line, and stands clear of the chart, the face and its neighbors.
fn expect_chart_labels(tab: BrowserTab, ceiling_km: F32) {
  expect tab.texts(css("#plot .guide")) == ["ground", "3 km", "6 km"]
  chart = rect_of(tab, "#chart")
  labels = tab.bounding_boxes(css("#plot span"))
  for k in 0..3 {
    line = chart.at.y + chart.size.y * (1 - F32(k * 3) / ceiling_km)
    expect F32(labels[k].y + labels[k].height / 2.0).is_near(line, 1)
  }

  others = tab.bounding_boxes(css("#chart, #slice, #ring p, #ring h3, #tray"))
  for k, label in labels {
    expect (others + labels[k + 1..]).all(other => not other.overlaps(label))
  }
}

test "the chart's lines and its length are labeled, in a window of any usual size" {
  set_time_limit(5m)
  tab = open_storm(400, 700)
  tab.press("p")
  for (width, height) in [(320, 560), (390, 800), (568, 320), (667, 375), (1280, 720)] {
    tab.resize(width, height)
    wait(frame)
    expect_chart_labels(tab, 10.5)
  }

  // Each waypoint stands for 6.7 seconds, and this stone has 585.
  expect twin_after(0).bench.specimen()?.stone.path.size == 585
  expect text_of(tab, "#duration") == "65 min"
}

test "a stone from the highest core fits the chart, and even its hairline ring can be read" {
  set_time_limit(20m)
  tab = open_storm(960, 730)
  specimen = grow_and_cut(tab, vec2(0, 12), high_stone)

  // The top of the path is at the top of the chart, and has a dot in the sky too.
  peak = highest_moment(specimen.stone)
  wait(1.5s)
  turn_to_moment(tab, peak)
  wait(1s)
  draw_frame(tab)
  chart = rect_of(tab, "#chart")
  top = chart.at + vec2(chart.size.x * F32(peak) / F32(specimen.last_moment()), 0)
  expect is_white(color_of(tab, top)) and brightness(color_of(tab, top - vec2(0, 8))) < 60
  expect is_white(color_near(tab, hail.position_of(specimen.stone.path[peak].place)))
  expect_chart_labels(tab, F32(specimen.stone.path[peak].place.height) / 1000)

  // The outermost ring's border is clear of the thin one.
  turn_to_moment(tab, specimen.last_moment())
  draw_frame(tab)
  expect_rings(tab, specimen)
}

fn highest_moment(stone: Stone) -> Int {
  stone.path.find_where(point => stone.path.all(other => other.place.height <= point.place.height))
    else panic("a path is never empty")
}

// A stone on the ground that has been above 11 km, and has an inner ring of two or three pixels.
fn high_stone(storm: Storm) -> Fallen? {
  storm.fallen.first_where(fallen => {
    specimen = Specimen(fallen.id, storm.water.stone(fallen.id))
    widths =
      List.filled_by(max(specimen.stone.layers.size - 2, 0), ring => width_of(specimen, ring))
    fallen.age > 1
      and specimen.stone.path.any(point => point.place.height > 11_000)
      and widths.any(width => 0.01 < width < 0.02)
  })
}

fn along_chart(tab: BrowserTab, share: F32) -> Vec2 {
  chart = rect_of(tab, "#chart")
  chart.at + chart.size * vec2(share, 0.5)
}

test "a finger that sets off up or down the chart is followed to the ring where it lifts" {
  set_time_limit(5m)
  tab = open_storm(390, 800, has_touch_screen: true)
  for start in [vec2(10, -14), vec2(10, 14), vec2(0, -16)] {
    put_finger(tab, along_chart(tab, 0.1))
    wait(frame)
    expect ring_name(tab) == "Ring 2 of 9: white ice"

    slide_finger(tab, along_chart(tab, 0.1) + start)
    slide_finger(tab, along_chart(tab, 0.9) + vec2(0, start.y))
    wait(frame)
    expect ring_name(tab) == "Ring 9 of 9: clear ice"

    tab.finger_up()
    wait(frame)
    expect ring_name(tab) == "Ring 9 of 9: clear ice"
  }
}

// The slider's own value is left alone while it's pressed, so the ring's words are read instead.
fn expect_ring_at(tab: BrowserTab, share: F32, ring: Str) {
  slide_finger(tab, along_chart(tab, share))
  wait(frame)
  expect ring_name(tab).starts_with(ring)
}

test "whichever way a finger sets off, the chart follows it until it lifts, even past a second finger" {
  set_time_limit(5m)
  tab = open_storm(390, 800, has_touch_screen: true)
  for eighth in 0..8 {
    put_finger(tab, along_chart(tab, 0.5))
    slide_finger(tab, along_chart(tab, 0.5) + direction(F32(eighth) * 0.785) * 40)
    expect_ring_at(tab, 0.1, "Ring 2 of 9")

    // Steering ends the reading, but this finger is still down.
    put_finger(tab, vec2(200, 200), finger: 2)
    tab.finger_up(finger: 2)
    expect_ring_at(tab, 1.05, "Ring 9 of 9")

    tab.finger_up()
    wait(frame)
    expect moment_shown(tab) == 584
  }
}

test "after a click on the chart, an arrow key moves along it and doesn't steer" {
  set_time_limit(5m)
  tab = open_desktop()
  tab.press("p")
  click_at(tab, rect_of(tab, "#chart").center())
  wait(frame)
  expect moment_shown(tab) == 292 and ring_name(tab) == "Ring 5 of 9: clear ice"

  tab.press("right")
  wait(frame)
  expect moment_shown(tab) == 293 and tab.is_visible("Resume")
  expect text_of(tab, "#hint") == "Hold and drag the amber core to keep hail aloft."
}
