fn after(seconds: u8, updraft: Updraft) -> (Cloud, Water) {
  var water = Water(), dice = Dice(1)
  var cloud = Cloud(edit water, edit dice)
  for _ in 0..Int(seconds) * 5 { cloud.step(edit water, edit dice, updraft, 0.2) }
  (cloud, water)
}

test "the cloud keeps its tower and its anvil, and goes on raining" {
  (cloud, water) = after(120, Updraft {})
  for inside in [vec2(0, 3), vec2(-2.5, 6), vec2(2.5, 6), vec2(0, 9), vec2(6, 11)] {
    expect cloud.droplets_at(water, inside).richness > 0.25
  }

  for outside in [vec2(0, 0.3), vec2(8, 7), vec2(-8, 8), vec2(0, 14)] {
    expect cloud.droplets_at(water, outside).richness == 0
  }

  expect cloud.rainfall > 100_000 and water.rain > 0
}

test "the tower follows the core" {
  (cloud, water) = after(15, Updraft { core: vec2(5, 6) })
  expect cloud.droplets_at(water, vec2(7.5, 6)).richness > 0.25
  expect cloud.droplets_at(water, vec2(-2.5, 6)).richness == 0
}

test "of the puffs around a place, the one with the most to give there is named" {
  (cloud, water) = after(30, Updraft {})
  for place in [vec2(0, 3), vec2(-2.5, 6), vec2(2.5, 6), vec2(0, 9), vec2(6, 11)] {
    gifts = List.filled_by(puff_count, id => {
      F32(water.droplets[id]) * (1 - (cloud.puffs[id].at - place).length().powi(2))
    })

    wettest = cloud.droplets_at(water, place).wettest else panic("it's inside the cloud")
    expect gifts.count(gift => gift > 0) > 1 and gifts.all(gift => gift <= gifts[wettest] + 0.1)
  }

  expect cloud.droplets_at(water, vec2(8, 7)).wettest is none
}
