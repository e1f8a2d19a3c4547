const cold = Place { east: 0, height: 7000 }

test "water goes from rain to droplets to ice, and back to rain" {
  var water = Water()
  water.lift(3, 1000)
  id = water.freeze_pellet(3, cold, 60) else panic("the puff has enough")
  water.sweep(id, cold, 3, 140)
  expect water.shed(3, 300) == 300
  expect water.tally() == Tally { droplets: 500, ice: 200, rain: total - 700 }

  water.melt(id)
  expect water.tally() == Tally { droplets: 500, ice: 0, rain: total - 500 }
}

test "nothing can take more water than there is" {
  var water = Water()
  water.lift(0, total - 100)
  water.lift(1, 5000)
  expect water.freeze_pellet(1, cold, 101) is none

  id = water.freeze_pellet(1, cold, 60) else panic("the puff has enough")
  water.sweep(id, cold, 1, 5000)
  expect water.shed(1, 5000) == 0
  expect water.tally() == Tally { droplets: total - 100, ice: 100, rain: 0 }
}

fn stones_weighing(masses: [Milligrams]) -> Map<StoneId, Stone> {
  var stones = Map<StoneId, Stone>()
  for k, mass in masses {
    stones[-1 - k] = Stone.pellet(cold, mass) else panic("it's cold enough")
  }

  stones
}

test "stones from an earlier storm are made of fallen rain, and don't use up a new stone's id" {
  var water = Water()
  water.lift(3, 1000)
  expect water.take_in(stones_weighing([200, 50]))
  expect water.tally() == Tally { droplets: 1000, ice: 250, rain: total - 1250 }
  expect water.freeze_pellet(3, cold, 60) == 1

  water.melt(-1)
  expect water.tally() == Tally { droplets: 940, ice: 110, rain: total - 1050 }
}

test "if there's too little rain for them, the puffs share the rest, down to their last droplet" {
  var water = Water()
  for puff, amount in [10, 5000, 8000] { water.lift(puff, amount) }
  var drained = copy water, refusing = copy water
  expect not refusing.take_in(stones_weighing([total, 1])) and refusing == water

  expect drained.take_in(stones_weighing([total - 1, 1]))
  expect drained.tally() == Tally { droplets: 0, ice: total, rain: 0 }

  expect water.take_in(stones_weighing([total - 13_010, 2010]))
  expect water.droplets[..3] == [0, 4000, 7000] and water.rain == 0
}
