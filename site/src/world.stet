// The storm, the watcher and her bench, and what a person is doing to them. Nothing here needs a
// GPU.
import shading { Vec2 }
import ./balls
import ./bench/bench { Bench }
import ./bench/saved_tray { SavedTray }
import ./bench/specimen { Specimen }
import ./hands { Hands, PointerId }
import ./layout { Layout }
import ./presses { ground_height }
import ./rules/water { StoneId }
import ./storm/hail
import ./storm/storm { Storm, beat_seconds }
import ./storm/updraft
import ./viewing { Fades }
import ./watcher { Watcher }

// The storm has been going this long when the page opens, so that there's already hail to see.
const head_start_beats = 770

// An arrow key moves the core this far.
const nudge_km: F32 = 0.35

pub type World {
  pub readonly storm: Storm,
  pub readonly watcher: Watcher = Watcher(),
  pub readonly bench: Bench = Bench(),
  pub readonly layout: Layout = Layout {},
  pub readonly is_paused: Bool = false,
  pub readonly has_been_steered: Bool = false,
  hands: Hands = Hands(),
  // This is the stone that a person last sent the watcher to fetch.
  pub readonly asked_for: StoneId? = none,
  pub readonly fades: Fades = Fades {},
}
  // The stones on the tray are just those that are counted as ice and aren't in the air or on the
  // ground.
  claim every id: StoneId { (@storm.kept(id) is not none) == @bench.has(id) }
  claim every specimen in @bench.tray { @storm.kept(specimen.id) == specimen.stone }

  // A followed stone is in the air or on the ground, and the bench has it as it really is.
  claim if @bench.followed is some(followed) {
    @storm.places_of(followed.id) == 1 and @storm.water.stones.get(followed.id) == followed.stone
  }

// The head start is always made with the watcher's own finds, so a saved tray can't change it.
pub fn World.new(seed: Int, saved: SavedTray? = none) -> World {
  var world = World { storm: Storm(seed) }
  for _ in 0..head_start_beats { world.step(beat_seconds) }
  if saved is some(tray) { world.bring_back(tray) }
  world
}

// The tray's stones melt, and the saved ones take their place. Nothing changes if there are none,
// or if the storm has too little water for them.
fn World.bring_back(edit self, saved: SavedTray) {
  spec ice = saved.stones.sum(one => one.stone.mass)
  spec fits = ice <= old @storm.water.rain + old @storm.water.droplets.sum()
  claim if fits and not saved.stones.is_empty() {
    saved.describes(@bench)
      and @followed() is none
      and @bench.specimen()?.id == @bench.tray.last()?.id
  }

  // A tray never comes back in part, or with a stone that has changed.
  claim saved.describes(@bench) or identical(self, old self)

  // The rest of the storm is left alone.
  claim identical(@storm.hail, old @storm.hail) and identical(@storm.fallen, old @storm.fallen)
  claim every id: StoneId {
    @storm.places_of(id) == 0 or @storm.water.stones.get(id) == (old @storm).water.stones.get(id)
  }

  claim identical(@storm.cloud, old @storm.cloud)
  claim if ice <= old @storm.water.rain { @storm.water.droplets == old @storm.water.droplets }

  if saved.stones.is_empty() { return }
  var restocked = copy @storm
  for at, kept in @bench.tray {
    invariant every id: StoneId {
      (restocked.kept(id) is not none) == any k in at..@bench.tray.size { @bench.tray[k].id == id }
    }

    invariant restocked.water.rain >= @storm.water.rain
    invariant restocked.water.droplets == @storm.water.droplets
    invariant every id: StoneId {
      @storm.places_of(id) == 0 or restocked.water.stones.get(id) == @storm.water.stones.get(id)
    }

    restocked.discard(kept.id)
  }

  restored = Bench.from_saved(saved, restocked.water.least_id)
  stones = Map.of(restored.tray, kept => (kept.id, kept.stone))
  prove stones.values() == restored.tray.map(kept => kept.stone)
  prove stones.values().sum(stone => stone.mass) == ice
  prove every id: StoneId { stones.has(id) == restored.has(id) }
  if restocked.take_in(stones) { (@storm, @bench) = (restocked, restored) }
}

pub type Side = west | east

// Points are in the window's pixels, and a place on the chart is a share of its width.
pub type Input =
  | press(PointerId, Vec2)
  | move(PointerId, Vec2)
  | release(PointerId)
  | release_all
  | nudge(Vec2)
  | fetch_largest
  | fetch_next(Side)
  | toggle_pause
  | toggle_follow
  | point_into_slice(Vec2)
  | hold_ring
  | hold_chart(F32)
  | drag_chart(F32)
  | point_away
  | turn_rings(Int)
  | show_moment(Int)
  | cut(StoneId)

// Where the core is being held, if it is.
pub fn World.hand(self) -> Vec2? { @hands.place() }

pub fn World.followed(self) -> StoneId? { @bench.followed?.id }

pub fn World.arrange(edit self, layout: Layout) { @layout = Layout { ..layout, pan: @layout.pan } }

pub fn World.handle(edit self, input: Input) {
  claim identical(@bench.tray, old @bench.tray) and @bench.marked == old @bench.marked

  // Only the person's own choice ends following, or changes the stone.
  claim @followed() == old @followed()
    or input is :toggle_follow
    or input is :press(_, _) and old @is_paused and @followed() is not none

  // Choosing never steers, resumes the storm or lets go of the core. A pointer that presses anew
  // can't still have been down.
  claim if input is :toggle_follow or @followed() != old @followed() {
    @is_paused == old @is_paused and identical(@storm, old @storm) and match input {
      :press(pointer, _) => identical(@hands, (old @hands).without(pointer))
      else => identical(@hands, old @hands)
    }
  }

  // A paused press on a flying stone never sends her for any. Near the ground, it follows the one
  // that's drawn in front there.
  claim if input is :press(_, point) and old @is_paused {
    place = @layout.to_storm(point)
    if balls.in_front(balls.aloft(old @storm), place) is some(id) {
      identical(@watcher, old @watcher)
        and @asked_for == old @asked_for
        and (place.y > ground_height or @followed() == id and @is_paused)
    }
  }

  // A press on a lying stone sends her for the one that's drawn in front there, unless the storm is
  // paused and a flying stone hides it.
  claim if input is :press(_, point) {
    place = @layout.to_storm(point)
    is_hidden = old @is_paused and balls.in_front(balls.aloft(old @storm), place) is not none
    if balls.in_front(balls.on_the_ground(old @storm), place) is some(id) and not is_hidden {
      @asked_for == id and @watcher.errand == id
    }
  }

  match input {
    :press(pointer, point) => @press(pointer, @layout.to_storm(point))
    :move(pointer, point) => @hands.drag(pointer, @layout.to_storm(point))
    :release(pointer) => @hands.lift(pointer)
    :release_all => @hands = Hands()
    :nudge(direction) => @nudge(direction)
    :fetch_largest => if @storm.fallen_largest() is some(id) { @ask_for(id) }
    :fetch_next(side) => if @next_stone(side) is some(id) { @ask_for(id) }
    :toggle_pause => @is_paused = not @is_paused
    :toggle_follow => @toggle_follow()
    :point_into_slice(point) => @bench.point_at(@layout.to_slice(point))
    :hold_ring => @bench.hold_ring()
    :hold_chart(share) => @bench.hold_chart(share)
    :drag_chart(share) => @bench.drag_chart(share)
    :point_away => @bench.point_away()
    :turn_rings(count) => @bench.turn_rings(count)
    :show_moment(moment) => @bench.show_moment(moment)
    :cut(id) => @bench.cut(id)
  }
}

fn World.press(edit self, pointer: PointerId, place: Vec2) {
  // A mouse may have been let go where the page couldn't hear it.
  @hands.lift(pointer)
  match presses.meaning_of(place, @storm, @layout, @is_paused) {
    :steer => {
      @hands.press(pointer, place)
      @start_steering()
    }
    :follow(id) => @follow(id)
    :fetch(id) => @ask_for(id)
    :nothing => {}
  }
}

fn World.toggle_follow(edit self) {
  claim if old @followed() is none {
    @followed() == @storm.hail.nearest(@storm.updraft.core)?.id
  } else {
    @followed() is none
  }

  if @followed() is not none { return @bench.stop_following() }
  if @storm.hail.nearest(@storm.updraft.core) is some(flier) { @follow(flier.id) }
}

fn World.follow(edit self, id: StoneId) {
  proved require hail.count_of(id, @storm.hail.aloft) > 0
  claim @followed() == id and @bench.specimen()?.id == id

  @bench.follow(Specimen(id, @storm.water.stone(id)))
}

fn World.nudge(edit self, direction: Vec2) {
  @hands.nudge_to(updraft.within_reach((@hand() else @storm.updraft.core) + direction * nudge_km))
  @start_steering()
}

// Steering a paused storm would seem to do nothing, so it starts again.
fn World.start_steering(edit self) {
  (@has_been_steered, @is_paused) = (true, false)
  @bench.stop_reading()
}

// The neighbor of the stone that she has been sent for, or else the first stone to that side of
// her.
fn World.next_stone(self, side: Side) -> StoneId? {
  row = @storm.fallen_in_a_row()
  if row.find_where(stone => stone.id == @asked_for) is some(k) {
    return row.get(if side == :east { k + 1 } else { k - 1 })?.id
  }

  match side {
    :west => row.last_where(stone => stone.rest.x < @watcher.pose.at.x)?.id
    :east => row.first_where(stone => stone.rest.x >= @watcher.pose.at.x)?.id
  }
}

fn World.ask_for(edit self, id: StoneId) {
  @is_paused = false
  @bench.stop_reading()
  @asked_for = id
  @storm.preserve(id)
  @watcher.send_for(id)
}

pub fn World.step(edit self, seconds: F32) {
  // A followed stone is never lost. It stays followed until it's open on the tray, with the mark.
  claim @followed() == old @followed()
    or old @followed() is some(id)
      and @followed() is none
      and @bench.has(id)
      and @bench.specimen()?.id == id
      and @bench.marked == id
  claim @followed() != old @followed() or @bench.marked == old @bench.marked

  // A ring that was buried aloft stays as it was, up to and including the stone's arrival.
  claim if old @followed() is some(id) { @storm.water.has_only_grown(id, old @storm.water) }

  // The page can tell from the newest stone alone whether there's a change to remember.
  claim (@bench.tray.last()?.id == old @bench.tray.last()?.id)
    == (identical(@bench.tray, old @bench.tray) and @bench.marked == old @bench.marked)

  @bench.step(seconds)
  is_being_steered = @is_being_steered()
  @fades.step(@bench, is_being_steered, seconds)
  viewing.slide(edit @layout, @bench, is_being_steered, seconds)
  if @is_paused { return }

  @hands.step(seconds)
  @step_storm(seconds)
  if @watcher.step(@storm, @bench, @asked_for, seconds) is some(id) { @collect(id) }
}

fn World.step_storm(edit self, seconds: F32) {
  claim @followed() == old @followed()

  @storm.step(seconds, @hand(), followed: @followed())
  followed = @bench.followed else return
  stone = @storm.water.stone(followed.id)
  if stone != followed.stone { @bench.grow(Specimen(followed.id, stone)) }
}

// An arrow key's nudge doesn't run out during a pause, but nobody is steering by it.
fn World.is_being_steered(self) -> Bool {
  if @is_paused { @hands.has_a_pointer() } else { @hand() is not none }
}

// A stone on the tray is still part of the storm's ice, until it's put out to melt.
fn World.collect(edit self, id: StoneId) {
  proved require any fallen in @storm.fallen { fallen.id == id }
  claim @bench.has(id)

  // A stone that was asked for or followed is opened, even if another is being read. No other
  // interrupts a reader, or takes the bench while a stone is followed.
  claim if id == old @asked_for or id == old @followed() { @bench.specimen()?.id == id }
  claim if id != old @asked_for
      and id != old @followed()
      and (old @bench.is_in_use() or old @followed() is not none)
      and (old @bench).specimen() is some(open) {
    @bench.specimen()?.id == open.id
  }

  is_awaited = id == @asked_for or id == @followed()
  @storm.pick_up(id)
  if @bench.receive(Specimen(id, @storm.water.stone(id))) is some(spare) { @storm.discard(spare) }
  if is_awaited { @bench.cut(id) }
}
