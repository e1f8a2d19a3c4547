import json
import shading { vec2 }
import ./bench/bench { tray_size }
import ./bench/saved_tray { tray_of, tray_with_light_mark }
import ./bench/words
import ./layout { Rect }
import ./storm/storm { add_stone, storm_with }

// A step of a whole beat is the longest that a storm can take, and so the quickest to test with.
pub fn run_for(edit world: World, time: Duration) {
  for _ in 0..time.ms() / 100 { world.step(beat_seconds) }
}

pub fn run_until(edit world: World, limit: Duration, is_done: fn(World) -> Bool) {
  for _ in 0..limit.ms() / 100 {
    if is_done(world) { return }
    world.step(beat_seconds)
  }

  panic("it didn't happen in {limit}")
}

// The page's steps are shorter than a beat, which makes for a slightly different storm.
pub fn run_as_page(edit world: World, time: Duration) {
  for _ in 0..time.ms() * 60 / 1000 { world.step(1.0 / 60.0) }
}

pub fn press_at(edit world: World, place: Vec2) {
  world.handle(:press(1, world.layout.to_window(place)))
}

// Every stone that's counted as ice is in the air, on the ground or on the tray.
pub fn expect_all_ice_has_a_place(world: World) {
  placed = world.storm.hail.aloft.map(flier => flier.id)
    + world.storm.fallen.map(stone => stone.id)
    + world.bench.tray.map(specimen => specimen.id)
  expect placed.sorted() == world.storm.water.stones.keys().sorted()
  for specimen in world.bench.tray {
    expect specimen.stone == world.storm.water.stone(specimen.id)
  }

  if world.bench.followed is some(followed) {
    expect followed.stone == world.storm.water.stone(followed.id)
  }
}

pub const phone = Layout { stage: Rect { size: vec2(390, 488) } }

// With room to spare for a large stone, and for the watcher beside it.
pub fn is_on_stage(layout: Layout, place: Vec2) -> Bool {
  offset = (layout.to_window(place) - layout.stage.center()).abs()
  offset.x + layout.pixels_per_km() * 0.4 <= layout.stage.size.x / 2
    and offset.y <= layout.stage.size.y / 2
}

pub type Deed =
  | press(i8, i8)
  | release
  | nudge(i8)
  | fetch
  | fetch_next(Side)
  | point(i8)
  | hold
  | hold_chart(i8)
  | turn(i8)
  | point_away
  | open(u8)
  | scrub(i16)
  | pause
  | follow

pub fn input_for(deed: Deed, world: World) -> Input {
  match deed {
    :press(x, y) => :press(1, world.layout.to_window(vec2(F32(x), F32(y)) / 8))
    :release => :release(1)
    :nudge(size) => :nudge(vec2(F32(size), F32(size)))
    :fetch => :fetch_largest
    :fetch_next(side) => :fetch_next(side)
    :point(x) => :point_into_slice(world.layout.from_slice(vec2(F32(x) / 100, 0)))
    :hold => :hold_ring
    :hold_chart(x) => :hold_chart(F32(x) / 100)
    :turn(count) => :turn_rings(count)
    :point_away => :point_away
    :open(slot) => :cut(world.bench.tray[Int(slot) % tray_size].id)
    :scrub(moment) => :show_moment(moment)
    :pause => :toggle_pause
    :follow => :toggle_follow
  }
}

test "whatever a person does, all of the ice has a place and a ring stays open" (
  deeds: [Deed; 12],
) {
  set_time_limit(3m)
  var world = World(1)
  for deed in deeds {
    world.handle(input_for(deed, world))
    run_for(edit world, 1s)
    expect_all_ice_has_a_place(world)
    expect world.bench.ring() is not none
  }
}

// The core starts at (0, 6.9), and the stones' ids count from 1.
pub fn world_with(places: [Vec2]) -> World {
  world_of(storm_with(places.map(place => (place, 471))))
}

// It has had no head start, so its tray is empty.
pub fn world_of(take storm: Storm) -> World { World { storm } }

pub fn is_aloft(world: World, id: StoneId?) -> Bool {
  world.storm.hail.aloft.any(flier => flier.id == id)
}

fn reloaded(world: World) -> World {
  World(1, saved: json.try_decode<SavedTray>(json.encode(SavedTray.of(world.bench))))
}

pub fn masses_of(world: World) -> List<Size> { world.bench.tray.map(kept => kept.stone.mass) }

fn marked_slot(world: World) -> Size? {
  world.bench.tray.find_where(kept => kept.id == world.bench.marked)
}

test "a first visit has the usual five stones, with none marked and the last open" {
  world = World(1)
  expect masses_of(world) == [8107, 18_667, 97_462, 127_305, 142_749]
  expect world.bench.marked is none and world.bench.open_slot() == 4
}

test "the tray that she has gathered after 67 seconds comes back, and comes back again" {
  var world = World(1)
  run_as_page(edit world, 67s)
  before = copy world.bench.tray[4]
  for _ in 0..3 {
    expect masses_of(world) == [127_305, 142_749, 160_979, 157_276, 249_805]
    open = world.bench.specimen() else panic("a stone is open")
    expect words.summary(open) == "8.1 cm · 249.805 g · 4 trips up · 79 min"
    expect open.stone.layers.size == 5 and open.outline() == before.outline()
    for ring in 0..5 {
      expect words.ring_story(open, ring) == words.ring_story(before, ring)
      expect open.stretch(ring) == before.stretch(ring)
    }

    expect_all_ice_has_a_place(world)
    world = reloaded(world)
  }
}

test "a saved tray leaves the storm as it opens on a first visit, apart from its fallen rain" {
  var first = World(1), later = World(1, saved: tray_with_light_mark())
  expect later.storm.fallen == first.storm.fallen and later.watcher == first.watcher
  expect later.storm.water.rain == first.storm.water.rain + masses_of(first).sum() - 905_000
  for _ in 0..3 {
    expect later.storm.cloud == first.storm.cloud and later.storm.hail == first.storm.hail
    expect later.storm.water.droplets == first.storm.water.droplets
    run_for(edit first, 30s)
    run_for(edit later, 30s)
  }
}

test "a reload forgets the followed stone, the pause and the reader, but not the mark" {
  var world = World(1, saved: tray_with_light_mark())
  for input in [Input.toggle_follow, :cut(world.bench.tray[2].id), :hold_ring, :toggle_pause] {
    world.handle(input)
  }

  expect is_aloft(world, world.followed()) and world.bench.open_slot() == 2

  world = reloaded(world)
  expect masses_of(world) == [300_000, 5000, 250_000, 200_000, 150_000] and marked_slot(world) == 1
  expect world.followed() is none and not world.is_paused and not world.bench.is_in_use()
  expect world.bench.open_slot() == 4 and world.bench.parting() == 1 and world.bench.moment() == 0

  run_for(edit world, 1s)
  expect world.bench.moment() > 20 and world.bench.is_replaying()
}

// The stone falls far outside the cloud, so it doesn't grow, and she fetches it unasked.
fn let_her_find(edit world: World, mass: Size) {
  add_stone(edit world.storm, vec2(20, 3), mass)
  run_until(edit world, 30s, now => masses_of(now).has(mass))
}

test "a tray that came back still keeps its heaviest stone and its marked one" {
  var world = world_with([])
  world.bring_back(tray_with_light_mark())
  let_her_find(edit world, 100_000)
  expect masses_of(world) == [300_000, 5000, 250_000, 200_000, 100_000]
  expect world.bench.heaviest() == 300_000

  let_her_find(edit world, 320_000)
  expect world.bench.heaviest() == 320_000
  for one in [world, reloaded(world)] {
    expect masses_of(one) == [300_000, 5000, 250_000, 200_000, 320_000] and marked_slot(one) == 1
  }
}

test "the twin of a kept stone is a stone of its own, and doesn't share its mark" {
  var world = World(1)
  twin = world.storm.hail.nearest(world.storm.updraft.core)?.id else panic("some hail is aloft")
  world.handle(:toggle_follow)
  run_until(edit world, 120s, now => now.bench.has(twin))

  world = reloaded(world)
  run_until(edit world, 120s, now => now.storm.has_landed(twin))
  world.ask_for(twin)
  run_until(edit world, 10s, now => now.bench.has(twin))
  for _ in 0..2 {
    pair = world.bench.tray.filter(kept => kept.number == twin)
    expect pair.map(kept => kept.id == world.bench.marked) == [true, false]
    expect pair[0].stone == pair[1].stone and world.bench.specimen()?.id == pair[1].id
    expect_all_ice_has_a_place(world)
    world = reloaded(world)
  }
}

// Keeping the core under a followed stone can grow it to 3.6 kg.
test "a tray that outweighs the fallen rain still comes back, and the storm still makes hail" {
  var world = World(1, saved: tray_of([1, 2, 3, 4, 5].map(id => (id, 3600))))
  expect masses_of(world) == [3_600_000; 5] and world.storm.water.rain == 0

  run_for(edit world, 120s)
  expect world.storm.hail.aloft.any(flier => world.storm.water.stone(flier.id).mass > 10_000)
  expect_all_ice_has_a_place(world)
}

test "a tray that's empty, or outweighs the rain and the cloud together, is ignored" {
  stones: List<(StoneId, Size)> =
    each([], [(1, 29_500)], [(1, 70_000_000_000_000), (2, 70_000_000_000_000)])
  (world, first) = (World(1, saved: tray_of(stones)), World(1))
  expect world.bench == first.bench and world.storm.water == first.storm.water
}

// These stand in for a press or a key that chooses a given stone.
pub fn send_her_for(edit world: World, id: StoneId) { world.ask_for(id) }

pub fn start_following(edit world: World, id: StoneId) { world.follow(id) }
