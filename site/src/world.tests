// Helpers for the tests that run a world without the page, and one test of everything at once.
import shading { vec2 }
import ./bench/bench { tray_size }
import ./layout { Rect }
import ./storm/storm { add_stone, storm_with }

// A step of a whole beat is the longest that a storm can take, and so the quickest to test with.
pub fn run_for(edit world: World, time: Duration) {
  for _ in 0..time.ms() / 100 { world.step(beat_seconds) }
}

pub fn run_until(edit world: World, limit: Duration, is_done: fn(World) -> Bool) {
  for _ in 0..limit.ms() / 100 {
    if is_done(world) { return }
    world.step(beat_seconds)
  }

  panic("it didn't happen in {limit}")
}

// The page's steps are shorter than a beat, which makes for a slightly different storm.
pub fn run_as_page(edit world: World, time: Duration) {
  for _ in 0..time.ms() * 60 / 1000 { world.step(1.0 / 60.0) }
}

pub fn press_at(edit world: World, place: Vec2) {
  world.handle(:press(1, world.layout.to_window(place)))
}

// These stand in for a press or a key that chooses a given stone.
pub fn send_her_for(edit world: World, id: StoneId) { world.ask_for(id) }

pub fn start_following(edit world: World, id: StoneId) { world.follow(id) }

// The core starts at (0, 6.9), and the stones' ids count from 1.
pub fn world_with(places: [Vec2]) -> World {
  world_of(storm_with(places.map(place => (place, 471))))
}

// It has had no head start, so its tray is empty.
pub fn world_of(take storm: Storm) -> World { World { storm } }

// No stone is in the air or on the ground.
pub fn world_with_only(tray: SavedTray) -> World {
  var world = world_with([])
  world.bring_back(tray)
  world
}

// The stone falls far outside the cloud, so it doesn't grow, and she fetches it unasked.
pub fn let_her_find(edit world: World, mass: Size) {
  add_stone(edit world.storm, vec2(20, 3), mass)
  run_until(edit world, 30s, now => masses_of(now).has(mass))
}

pub const phone = Layout { stage: Rect { size: vec2(390, 488) } }

// With room to spare for a large stone, and for the watcher beside it.
pub fn is_on_stage(layout: Layout, place: Vec2) -> Bool {
  offset = (layout.to_window(place) - layout.stage.center()).abs()
  offset.x + layout.pixels_per_km() * 0.4 <= layout.stage.size.x / 2
    and offset.y <= layout.stage.size.y / 2
}

pub fn is_aloft(world: World, id: StoneId?) -> Bool {
  world.storm.hail.aloft.any(flier => flier.id == id)
}

pub fn masses_of(world: World) -> List<Size> { world.bench.tray.map(kept => kept.stone.mass) }

// Every stone that's counted as ice is in the air, on the ground or on the tray.
pub fn expect_all_ice_has_a_place(world: World) {
  placed = world.storm.hail.aloft.map(flier => flier.id)
    + world.storm.fallen.map(stone => stone.id)
    + world.bench.tray.map(specimen => specimen.id)
  expect placed.sorted() == world.storm.water.stones.keys().sorted()
  for specimen in world.bench.tray {
    expect specimen.stone == world.storm.water.stone(specimen.id)
  }

  if world.bench.followed is some(followed) {
    expect followed.stone == world.storm.water.stone(followed.id)
  }
}

pub type Deed =
  | press(i8, i8)
  | release
  | nudge(i8)
  | fetch
  | fetch_next(Side)
  | point(i8)
  | hold_ring
  | hold_chart(i8)
  | turn(i8)
  | point_away
  | open(u8)
  | scrub(i16)
  | pause
  | follow

pub fn input_for(deed: Deed, world: World) -> Input {
  match deed {
    :press(x, y) => :press(1, world.layout.to_window(vec2(F32(x), F32(y)) / 8))
    :release => :release(1)
    :nudge(size) => :nudge(vec2(F32(size), F32(size)))
    :fetch => :fetch_largest
    :fetch_next(side) => :fetch_next(side)
    :point(x) => :point_into_slice(world.layout.from_slice(vec2(F32(x) / 100, 0)))
    :hold_ring => :hold_ring
    :hold_chart(x) => :hold_chart(F32(x) / 100)
    :turn(count) => :turn_rings(count)
    :point_away => :point_away
    :open(slot) => :cut(world.bench.tray[Int(slot) % tray_size].id)
    :scrub(moment) => :show_moment(moment)
    :pause => :toggle_pause
    :follow => :toggle_follow
  }
}

test "whatever a person does, all of the ice has a place and a ring stays open" (
  deeds: [Deed; 12],
) {
  set_time_limit(3m)
  var world = World(1)
  for deed in deeds {
    world.handle(input_for(deed, world))
    run_for(edit world, 1s)
    expect_all_ice_has_a_place(world)
    expect world.bench.ring() is not none
  }
}
