import ./storm/storm { field_edge }
import ./storm/updraft { within_reach }

type Pixels = Int where 120 <= it <= 4000

test "a stage of any shape shows the whole field, and wherever the core can go" (
  width: Pixels,
  height: Pixels,
) {
  layout = Layout { stage: Rect { at: vec2(30, 50), size: vec2(F32(width), F32(height)) } }
  for side in [F32(-1), 1] {
    for place in [vec2(side * (field_edge + 0.4), -0.5), within_reach(vec2(side * 99, 99))] {
      point = layout.to_window(place)
      expect 30 <= point.x <= F32(30 + width) and 50 <= point.y <= F32(50 + height)
      expect (layout.to_storm(point) - place).length() < 0.001
    }
  }
}
