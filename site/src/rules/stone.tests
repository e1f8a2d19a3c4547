fn at(height: air.Meters) -> Place { Place { east: 0, height } }

test "a round trip lays clear, white and then clear ice, each along its own stretch" {
  var stone = Stone.pellet(at(4000), 50) else panic("it's cold enough")
  for (height, droplets) in [(5999, 10), (6000, 20), (9000, 30), (5000, 0), (3000, 40)] {
    expect stone.pass_through(at(height), droplets) == droplets
  }

  expect stone.mass == 150
  expect stone.layers == [
    Layer { ice: :clear, mass: 60, from: 0, to: 2 },
    Layer { ice: :white, mass: 50, from: 2, to: 5 },
    Layer { ice: :clear, mass: 40, from: 5, to: 6 },
  ]
}

test "a layer's midst is the middle of the moments at which it grew" {
  var stone = Stone.pellet(at(4000), 50) else panic("it's cold enough")
  for droplets in [0, 10, 10, 0, 0, 0, 0] { _ = stone.pass_through(at(4000), droplets) }
  expect stone.midst_of(0) == 2
}

test "nothing freezes in warm air" {
  expect Stone.pellet(at(2999), 50) is none

  var stone = Stone.pellet(at(7000), 50) else panic("it's cold enough")
  expect stone.pass_through(at(2999), 500) == 0
  expect stone.layers == [Layer { ice: :white, mass: 50, from: 0, to: 2 }]
}

test "the air is 20 degrees on the ground, and 40 below at nine kilometers" {
  expect [0, 3000, 6000, 9000].map(height => at(height).celsius()) == [20, 0, -20, -40]
}
