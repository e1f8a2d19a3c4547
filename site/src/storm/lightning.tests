fn strikes_in_a_minute(kilograms_aloft: F32) -> Int {
  var lightning = Lightning(1), strikes = 0
  for _ in 0..600 {
    lightning.step(vec2(0, 6), kilograms_aloft, 0.1)
    if lightning.flash() == 1 { strikes += 1 }
  }

  strikes
}

test "more ice makes more lightning, but it never strobes" {
  expect [strikes_in_a_minute(0), strikes_in_a_minute(0.5), strikes_in_a_minute(9999)] == [0, 6, 12]
}

test "a bolt runs from the cloud to the ground" (seed: u16) {
  var lightning = Lightning(seed)
  lightning.step(vec2(0, 6), 9999, 0.1)
  channel = lightning.sparks.filter(spark => spark.weight == 1)
  expect channel[0].from.y >= 4 and channel[channel.size - 1].to.y < strike_height
}
