import ../layout { Rect }

test "past any edge of the stage, the arrow is on the stage and points at the stone" {
  layout = Layout { stage: Rect { size: vec2(390, 488) } }
  (target, tip) = each(
    (vec2(500, 200), vec2(386, 200)),
    (vec2(-1, 200), vec2(4, 200)),
    (vec2(100, -9), vec2(100, 4)),
    (vec2(416, -26), vec2(386, 4)),
  )
  [shaft, ..] = arrow(layout, target) else panic("an arrow has a shaft")
  expect not layout.stage.has(target) and shaft.from == tip and layout.stage.has(shaft.to)
  expect ((target - shaft.to).length() - (target - tip).length()).is_near(30, 0.01)
}
