const cold = Place { east: 0, height: 7000 }

test "water goes from rain to droplets to ice, and back to rain" {
  var water = Water()
  water.lift(3, 1000)
  id = water.freeze_pellet(3, cold, 60) else panic("the puff has enough")
  water.sweep(id, cold, 3, 140)
  expect water.shed(3, 300) == 300
  expect water.tally() == Tally { droplets: 500, ice: 200, rain: total - 700 }

  water.melt(id)
  expect water.tally() == Tally { droplets: 500, ice: 0, rain: total - 500 }
}

test "nothing can take more water than there is" {
  var water = Water()
  water.lift(0, total - 100)
  water.lift(1, 5000)
  expect water.freeze_pellet(1, cold, 101) is none

  id = water.freeze_pellet(1, cold, 60) else panic("the puff has enough")
  water.sweep(id, cold, 1, 5000)
  expect water.shed(1, 5000) == 0
  expect water.tally() == Tally { droplets: total - 100, ice: 100, rain: 0 }
}
