fn run_for(edit updraft: Updraft, seconds: u8, hand: Vec2?) {
  for tick in 0..Int(seconds) * 10 { updraft.step(F32(tick) * 0.1, 0.1, hand) }
}

test "air flows in below the core, up through it, out above it and down at the sides" {
  updraft = Updraft { core: vec2(2, 6) }
  expect updraft.wind(vec2(2, 6)).y > 1.8
  expect updraft.wind(vec2(4, 4)).x < -0.3 and updraft.wind(vec2(0, 4)).x > 0.3
  expect updraft.wind(vec2(4, 8)).x > 0.3 and updraft.wind(vec2(0, 8)).x < -0.3
  expect updraft.wind(vec2(7, 6)).y < -0.1 and updraft.wind(vec2(-3, 6)).y < -0.1
}

test "the core goes to the hand and strengthens, and weakens when it's let go" {
  var updraft = Updraft {}
  run_for(edit updraft, 5, vec2(-3, 8))
  expect (updraft.core - vec2(-3, 8)).length() < 0.01 and updraft.strength > 3

  run_for(edit updraft, 5, none)
  expect updraft.core.x < -1 and updraft.strength < resting_strength + 0.4
}

test "the core can't be dragged out of the sky" {
  var updraft = Updraft {}
  run_for(edit updraft, 5, vec2(400, -90))
  expect (updraft.core - vec2(5, 3)).length() < 0.01
}
