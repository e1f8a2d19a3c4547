// The storm, the watcher and her bench, and what a person is doing to them. Nothing here needs a
// GPU.
import shading { Vec2, mix }
import ./bench/bench { Bench }
import ./bench/specimen { Specimen }
import ./hands { Hands, PointerId }
import ./layout { Layout }
import ./rules/water { StoneId }
import ./storm/hail
import ./storm/storm { Storm, beat_seconds }
import ./storm/updraft
import ./watcher { Watcher }

// The storm has been going this long when the page opens, so that there's already hail to see.
const head_start_beats = 770

// A press below this height asks for a stone, and one above it takes hold of the core.
const ground_height: F32 = 0.8

// An arrow key moves the core this far.
const nudge_km: F32 = 0.35

pub type World {
  pub readonly storm: Storm,
  pub readonly watcher: Watcher = Watcher(),
  pub readonly bench: Bench = Bench(),
  pub readonly layout: Layout = Layout {},
  pub readonly is_paused: Bool = false,
  pub readonly has_been_steered: Bool = false,
  hands: Hands = Hands(),
  // This is the stone that a person last sent the watcher to fetch.
  pub readonly asked_for: StoneId? = none,
  // These run from 0.0 to 1.0, as the open stone's path fades in and the storm dims behind it.
  pub readonly path_shown: F32 = 0,
  pub readonly dimming: F32 = 0,
}
  // The stones on the tray are just those that are counted as ice and aren't in the air or on the
  // ground.
  claim every id: StoneId { (@storm.kept(id) is not none) == @bench.has(id) }
  claim every specimen in @bench.tray { @storm.kept(specimen.id) == specimen.stone }

pub fn World.new(seed: Int) -> World {
  var world = World { storm: Storm(seed) }
  for _ in 0..head_start_beats { world.step(beat_seconds) }
  world
}

pub type Side = west | east

// Points are in the window's pixels.
pub type Input =
  | press(PointerId, Vec2)
  | move(PointerId, Vec2)
  | release(PointerId)
  | release_all
  | nudge(Vec2)
  | fetch_largest
  | fetch_next(Side)
  | toggle_pause
  | point_into_slice(Vec2)
  | hold_ring
  | point_away
  | turn_rings(Int)
  | show_moment(Int)
  | cut(StoneId)

// Where the core is being held, if it is.
pub fn World.hand(self) -> Vec2? { @hands.place() }

pub fn World.arrange(edit self, layout: Layout) { @layout = Layout { ..layout, pan: @layout.pan } }

pub fn World.handle(edit self, input: Input) {
  match input {
    :press(pointer, point) => @press(pointer, @layout.to_storm(point))
    :move(pointer, point) => @hands.drag(pointer, @layout.to_storm(point))
    :release(pointer) => @hands.lift(pointer)
    :release_all => @hands = Hands()
    :nudge(direction) => @nudge(direction)
    :fetch_largest => if @storm.fallen_largest() is some(id) { @ask_for(id) }
    :fetch_next(side) => if @next_stone(side) is some(id) { @ask_for(id) }
    :toggle_pause => @is_paused = not @is_paused
    :point_into_slice(point) => @bench.point_at(@layout.to_slice(point))
    :hold_ring => @bench.hold_in_place()
    :point_away => @bench.point_away()
    :turn_rings(count) => @bench.turn_rings(count)
    :show_moment(moment) => @bench.show_moment(moment)
    :cut(id) => @bench.cut(id)
  }
}

fn World.press(edit self, pointer: PointerId, place: Vec2) {
  // A mouse may have been let go where the page couldn't hear it.
  @hands.lift(pointer)
  if place.y > ground_height {
    @hands.press(pointer, place)
    @start_steering()
  } else if @storm.fallen_nearest(place) is some(id) {
    @ask_for(id)
  }
}

fn World.nudge(edit self, direction: Vec2) {
  @hands.nudge_to(updraft.within_reach((@hand() else @storm.updraft.core) + direction * nudge_km))
  @start_steering()
}

// Steering a paused storm would seem to do nothing, so it starts again.
fn World.start_steering(edit self) {
  (@has_been_steered, @is_paused) = (true, false)
  @bench.stop_reading()
}

// The neighbor of the stone that she has been sent for, or else the first stone to that side of
// her.
fn World.next_stone(self, side: Side) -> StoneId? {
  row = @storm.fallen_in_a_row()
  if row.find_where(stone => stone.id == @asked_for) is some(k) {
    return row.get(if side == :east { k + 1 } else { k - 1 })?.id
  }

  match side {
    :west => row.last_where(stone => stone.rest.x < @watcher.pose.at.x)?.id
    :east => row.first_where(stone => stone.rest.x >= @watcher.pose.at.x)?.id
  }
}

fn World.ask_for(edit self, id: StoneId) {
  @is_paused = false
  @bench.stop_reading()
  @asked_for = id
  @storm.preserve(id)
  @watcher.send_for(id)
}

pub fn World.step(edit self, seconds: F32) {
  @bench.step(seconds)
  @fade_path(seconds)
  @layout.pan = mix(@layout.pan, @wanted_pan(), seconds * 5)
  if @is_paused { return }

  @hands.step(seconds)
  @storm.step(seconds, @hand())
  if @watcher.step(@storm, @bench.heaviest(), seconds) is some(id) { @collect(id) }
}

// The path shows while it's being replayed or read, but keeps out of the way of someone steering.
fn World.fade_path(edit self, seconds: F32) {
  is_wanted = @bench.is_replaying() or @bench.is_being_read()
  @path_shown = mix(@path_shown, if is_wanted and @hand() is none { 1 } else { 0 }, seconds * 5)
  if @bench.parting() < 1 { @path_shown = 0 }
  @dimming = mix(@dimming, if @bench.is_being_read() { 1 } else { 0 }, seconds * 5)
}

// A stone may have strayed off the stage, so the view slides over to its path while it's being
// read.
fn World.wanted_pan(self) -> F32 {
  if not @bench.is_being_read() or @hand() is not none { return 0 }
  specimen = @bench.specimen() else return 0
  focus = hail.position_of(specimen.stone.path[@bench.moment()].place).x
  var west = focus, east = focus
  for point in specimen.stone.path {
    x = hail.position_of(point.place).x
    (west, east) = (min(west, x), max(east, x))
  }

  @layout.pan_to_show(west, east, focus)
}

// A stone on the tray is still part of the storm's ice, until it's put out to melt.
fn World.collect(edit self, id: StoneId) {
  proved require any fallen in @storm.fallen { fallen.id == id }
  claim @bench.has(id)

  // The stone that was asked for is opened, even if another is being read. No other interrupts.
  claim if id == old @asked_for { @bench.specimen()?.id == id }
  claim if id != old @asked_for
      and old @bench.is_in_use()
      and (old @bench).specimen() is some(open) {
    @bench.specimen()?.id == open.id
  }

  @storm.pick_up(id)
  if @bench.receive(Specimen(id, @storm.water.stone(id))) is some(spare) { @storm.discard(spare) }
  if id == @asked_for { @bench.cut(id) }
}
