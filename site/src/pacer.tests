// Each frame comes a millisecond early or late, by turns.
fn steps_at(edit pacer: Pacer, frames_a_second: F64, start: F64 = 0.0) -> List<Int> {
  var steps = List<Int>()
  for k in 1..=6 {
    jitter = if k % 2 == 0 { 1.0 } else { -1.0 }
    steps.push(pacer.steps_due(start + F64(k) * 1000.0 / frames_a_second + jitter))
  }

  steps
}

test "frames that come a little early or late still get their steps evenly" {
  (rate, steps): (F64, List<Int>) =
    each((60.0, [1, 1, 1, 1, 1, 1]), (120.0, [0, 1, 0, 1, 0, 1]), (10.0, [6, 6, 6, 6, 6, 6]))
  var pacer = Pacer(0.0)
  expect steps_at(edit pacer, rate) == steps
}

test "a long gap gets only six steps, and the frames after it are as even as before" {
  var pacer = Pacer(0.0)
  expect pacer.steps_due(60_000.0) == 6
  expect steps_at(edit pacer, 60.0, start: 60_000.0) == [1, 1, 1, 1, 1, 1]
}
