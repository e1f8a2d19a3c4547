import ./storm/storm { field_edge }
import ./storm/updraft { within_reach }

type Pixels = Int where 120 <= it <= 4000

test "a stage of any shape shows the whole field, and wherever the core can go" (
  width: Pixels,
  height: Pixels,
) {
  layout = Layout { stage: Rect { at: vec2(30, 50), size: vec2(F32(width), F32(height)) } }
  for side in [F32(-1), 1] {
    for place in [vec2(side * (field_edge + 0.4), -0.5), within_reach(vec2(side * 99, 99))] {
      point = layout.to_window(place)
      expect 30 <= point.x <= F32(30 + width) and 50 <= point.y <= F32(50 + height)
      expect (layout.to_storm(point) - place).length() < 0.001
    }
  }
}

// A stage of 14 km shows 6.4 km each way, with the margin.
test "the view slides no farther than it must, and shows the focus of a path that's too wide" {
  layout = Layout { stage: Rect { size: vec2(280, 600) } }
  expect layout.pan_to_show(-6, 6, 6) == 0
  expect layout.pan_to_show(2, 9.4, 2).is_near(3, 0.001)
  expect layout.pan_to_show(-9.4, -2, -2).is_near(-3, 0.001)
  expect layout.pan_to_show(-9.4, 9.4, 9.4).is_near(3, 0.001)
  expect (Layout { ..layout, pan: 3 }.to_window(vec2(3, 0)).x).is_near(140, 0.001)
}
