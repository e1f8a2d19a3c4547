import ../rules/air { Ice }
import ../rules/stone { Stone }
import ./hail { hail_of }

// Every stone that lands in the next while, with the core held wherever `hand` says.
fn harvest(edit storm: Storm, seconds: u16, hand: fn(Storm) -> Vec2?) -> List<Stone> {
  var landed = Map<StoneId, Stone>()
  for _ in 0..Int(seconds) * 10 {
    storm.step(beat_seconds, hand(storm))
    for stone in storm.fallen {
      if not landed.has(stone.id) { landed[stone.id] = storm.water.stone(stone.id) }
    }
  }

  landed.values()
}

fn biggest(stones: [Stone]) -> Stone { stones.max_by(stone => stone.mass) else panic("no hail") }

fn share_of(ice: Ice, stones: [Stone]) -> F64 {
  layers = stones.flat_map(stone => stone.layers)
  F64(layers.filter(layer => layer.ice == ice).sum(layer => layer.mass))
    / F64(layers.sum(layer => layer.mass))
}

pub fn harvest_with(hand: Vec2?) -> List<Stone> {
  var storm = Storm(1)
  harvest(edit storm, 120, _ => hand)
}

test "left alone, the storm drops stones that have made several round trips" {
  stones = harvest_with(none)
  expect stones.count(stone => stone.layers.size >= 5) >= 10
  expect 4 < hail.diameter(biggest(stones).mass) < 8
  expect stones.all(stone => stone.path.last()?.place.height == 0)
}

test "holding the core grows far heavier stones" {
  expect biggest(harvest_with(vec2(0, 6))).mass > biggest(harvest_with(none)).mass * 3
}

// Even a stone from the top of the cloud picks up a clear coat on its last fall.
test "a high core makes mostly white ice, and a low one mostly clear" {
  expect share_of(:white, harvest_with(vec2(0, 8.5))) > 0.66
  expect share_of(:clear, harvest_with(vec2(0, 4))) > 0.75
}

fn most_rings(hand: fn(Storm) -> Vec2?) -> Int {
  var storm = Storm(1)
  harvest(edit storm, 200, hand).map(stone => stone.layers.size).max() else 0
}

// The help gives this advice.
test "the core makes more rings at the white-ice line than above it, below it, or going up and down" {
  set_time_limit(2m)
  (middle, swing) = each((F32(4.5), F32(0)), (7.5, 0), (6, 2.5))
  expect most_rings(_ => vec2(0, 6))
    > most_rings(storm => vec2(0, middle + swing * sin(F32(storm.time) * 0.2)))
}

test "stones on the ground melt" {
  var storm = Storm(1)
  _ = harvest(edit storm, 40, _ => none)
  lying = storm.fallen.map(stone => stone.id)
  _ = harvest(edit storm, 50, _ => none)
  expect not lying.is_empty() and lying.all(id => not storm.water.stones.has(id))
}

// A storm whose only stones are at these places and have these masses. Their ids count from 1.
pub fn storm_with(stones: [(Vec2, Size)]) -> Storm {
  var storm = Storm(1)
  for (at, mass) in stones { add_stone(edit storm, at, mass) }
  storm
}

// Nothing freezes below 3 km, so a stone that's lower has come from there.
fn freeze_stone(edit storm: Storm, at: Vec2, mass: Size) -> StoneId {
  storm.water.lift(0, mass)
  storm.water.freeze_pellet(0, hail.place_of(vec2(at.x, max(at.y, 3))), mass)
    else panic("too little rain has fallen")
}

pub fn add_stone(edit storm: Storm, at: Vec2, mass: Size) {
  id = freeze_stone(edit storm, at, mass)
  storm.hail = hail_of(storm.hail.aloft + [Flier { id, at }])
}

// The stone has stopped bouncing, and melts in `seconds_left`.
pub fn lay_stone(edit storm: Storm, rest: Vec2, mass: Size, seconds_left: F32 = 30) {
  id = freeze_stone(edit storm, rest, mass)
  storm.fallen.push(Fallen { id, x: rest.x, rest, lifetime: 20 + seconds_left, age: 20 })
}

// A stone of 471 mg is 1 cm wide, and lasts for ten seconds. Here it's clear of the cloud and the
// wind.
test "a followed stone doesn't melt, and has all of its time left when it's let go" {
  var storm = storm_with([(vec2(30, 3), 471), (vec2(31, 3), 471)])
  for _ in 0..700 { storm.step(beat_seconds, none, followed: 1) }
  expect storm.fallen.any(stone => stone.id == 1) and not storm.water.stones.has(2)

  for _ in 0..98 { storm.step(beat_seconds, none) }
  expect storm.position_of(1) is not none

  for _ in 0..4 { storm.step(beat_seconds, none) }
  expect storm.position_of(1) is none and not storm.water.stones.has(1)
}

test "a stone flies and grows the same whether or not it's followed" {
  var plain = storm_with([(vec2(1, 5), 30)]), watched = storm_with([(vec2(1, 5), 30)])
  while plain.fallen.all(stone => stone.id != 1) {
    plain.step(beat_seconds, none)
    watched.step(beat_seconds, none, followed: 1)
    expect watched.water.stone(1) == plain.water.stone(1)
  }

  expect plain.water.stone(1).layers.size > 2
}

data Move { x: i8, y: i8, is_held: Bool, beats: u8 }

fn hand_of(move: Move) -> Vec2? {
  if move.is_held { vec2(F32(move.x), F32(move.y)) / 10 } else { none }
}

test "however it's steered, every stone is either in the air or on the ground" (
  seed: u8,
  moves: [Move; 3],
) {
  set_time_limit(2m)
  var storm = Storm(seed)
  for move in moves {
    for _ in 0..move.beats { storm.step(beat_seconds, hand_of(move)) }

    seen = storm.hail.aloft.map(flier => flier.id) + storm.fallen.map(stone => stone.id)
    expect seen.sorted() == storm.water.stones.keys().sorted()
  }
}

// This looks at the stones themselves, and shares nothing with the code that writes their paths.
test "however it's steered, a stone's path and its ice are those of where it really is" (
  seed: u8,
  moves: [Move; 3],
) {
  set_time_limit(2m)
  var storm = Storm(seed)
  for move in moves {
    for _ in 0..50 + Int(move.beats) / 2 {
      sizes = Map.of(storm.hail.aloft, flier => (flier.id, storm.water.stone(flier.id).path.size))
      storm.step(beat_seconds, hand_of(move))
      for flier in storm.hail.aloft {
        expect storm.water.stone(flier.id).path.size == (sizes.get(flier.id) else 0) + 1
        expect_latest_ice_fits(storm, storm.water.stone(flier.id), flier.at)
      }

      for fallen in storm.fallen {
        expect_latest_ice_fits(storm, storm.water.stone(fallen.id), vec2(fallen.x, 0))
      }
    }
  }
}

fn expect_latest_ice_fits(storm: Storm, stone: Stone, at: Vec2) {
  latest = stone.path[stone.path.size - 1]
  expect (vec2(F32(latest.place.east), F32(latest.place.height)) - at * 1000).length() < 1.5
  expect (hail.position_of(latest.place) - at).length() < 0.0015
  if latest.frozen == 0 { return }

  expect at.y >= 3 and stone.layers.last()?.ice == if at.y >= 6 { Ice.white } else { Ice.clear }
  expect storm.cloud.puffs.any(puff => (puff.at - at).length() <= 1)
}

test "at 60 steps a second, a path still gets ten waypoints a second" {
  var storm = Storm(1)
  while storm.hail.aloft.is_empty() { storm.step(1.0 / 60.0, none) }
  id = storm.hail.aloft[0].id
  for _ in 0..303 { storm.step(1.0 / 60.0, none) }
  expect storm.water.stone(id).path.size == 51
}

test "even the strongest core drops every stone in the end" {
  set_time_limit(2m)
  var storm = Storm(1)
  height = each(3, 6, 9)
  stones = harvest(edit storm, 300, _ => vec2(0, F32(height)))
  expect stones.size > 100
  expect storm.hail.aloft.all(flier => storm.water.stone(flier.id).path.size < 2000)
}
