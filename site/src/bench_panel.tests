import shading { Vec2, direction }
import test_tabs { BrowserTab, wait }
import ./browsing { frame, moment_shown, open_storm, put_finger, rect_of, ring_name, slide_finger }

with test_tabs

fn along_chart(tab: BrowserTab, share: F32) -> Vec2 {
  chart = rect_of(tab, "#chart")
  chart.at + chart.size * vec2(share, 0.5)
}

test "a finger that sets off up or down the chart is followed to the ring where it lifts" {
  set_time_limit(5m)
  tab = open_storm(390, 800, has_touch_screen: true)
  for start in [vec2(10, -14), vec2(10, 14), vec2(0, -16)] {
    put_finger(tab, along_chart(tab, 0.1))
    wait(frame)
    expect ring_name(tab) == "Ring 2 of 9: white ice"

    slide_finger(tab, along_chart(tab, 0.1) + start)
    slide_finger(tab, along_chart(tab, 0.9) + vec2(0, start.y))
    wait(frame)
    expect ring_name(tab) == "Ring 9 of 9: clear ice"

    tab.finger_up()
    wait(frame)
    expect ring_name(tab) == "Ring 9 of 9: clear ice"
  }
}

// The slider's own value is left alone while it's pressed, so the ring's words are read instead.
fn expect_ring_at(tab: BrowserTab, share: F32, ring: Str) {
  slide_finger(tab, along_chart(tab, share))
  wait(frame)
  expect ring_name(tab).starts_with(ring)
}

test "whichever way a finger sets off, the chart follows it until it lifts, even past a second finger" {
  set_time_limit(5m)
  tab = open_storm(390, 800, has_touch_screen: true)
  for eighth in 0..8 {
    put_finger(tab, along_chart(tab, 0.5))
    slide_finger(tab, along_chart(tab, 0.5) + direction(F32(eighth) * 0.785) * 40)
    expect_ring_at(tab, 0.1, "Ring 2 of 9")

    // Steering ends the reading, but this finger is still down.
    put_finger(tab, vec2(200, 200), finger: 2)
    tab.finger_up(finger: 2)
    expect_ring_at(tab, 1.05, "Ring 9 of 9")

    tab.finger_up()
    wait(frame)
    expect moment_shown(tab) == 584
  }
}
