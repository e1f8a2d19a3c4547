// The storm, the watcher and her bench, and what a person is doing to them. Nothing here needs a
// GPU.
import shading { Vec2 }
import ./bench/bench { Bench }
import ./bench/specimen { Specimen }
import ./layout { Layout }
import ./rules/water { StoneId }
import ./storm/storm { Storm, beat_seconds }
import ./watcher { Watcher }

// The storm has been going this long when the page opens, so that there's already hail to see.
const head_start_beats = 770

// A press below this height asks for a stone, and one above it takes hold of the core.
const ground_height: F32 = 0.8

// `hand` is the place in the storm where the core is being held. `asked_for` is the stone that a
// person has sent the watcher to fetch.
pub type World {
  pub readonly storm: Storm,
  pub readonly watcher: Watcher = Watcher(),
  pub readonly bench: Bench = Bench(),
  pub readonly layout: Layout = Layout {},
  pub readonly hand: Vec2? = none,
  asked_for: StoneId? = none,
}

pub fn World.new(seed: Int) -> World {
  var world = World { storm: Storm(seed) }
  for _ in 0..head_start_beats { world.step(beat_seconds) }
  world
}

// Points are in the window's pixels.
pub type Input =
  | press(Vec2)
  | move(Vec2)
  | release
  | point_into_slice(Vec2)
  | point_away
  | turn_rings(Int)
  | cut(StoneId)

pub fn World.arrange(edit self, layout: Layout) { @layout = layout }

pub fn World.handle(edit self, input: Input) {
  match input {
    :press(point) => @press(@layout.to_storm(point))
    :move(point) => if @hand is not none { @hand = @layout.to_storm(point) }
    :release => @hand = none
    :point_into_slice(point) => @bench.point_at(@layout.to_slice(point))
    :point_away => @bench.point_away()
    :turn_rings(count) => @bench.turn_rings(count)
    :cut(id) => @bench.cut(id)
  }
}

fn World.press(edit self, place: Vec2) {
  @bench.stop_reading()
  if place.y > ground_height {
    @hand = place
  } else if @storm.fallen_nearest(place) is some(id) {
    @ask_for(id)
  }
}

fn World.ask_for(edit self, id: StoneId) {
  @asked_for = id
  @storm.preserve(id)
  @watcher.send_for(id)
}

pub fn World.step(edit self, seconds: F32) {
  @storm.step(seconds, @hand)
  @bench.step(seconds)
  if @watcher.step(@storm, @bench.heaviest(), seconds) is some(id) { @collect(id) }
}

// A stone on the tray is still part of the storm's ice, until it's put out to melt.
fn World.collect(edit self, id: StoneId) {
  @storm.pick_up(id)
  if @bench.receive(Specimen(id, @storm.water.stone(id))) is some(spare) { @storm.discard(spare) }
  if id == @asked_for { @bench.cut(id) }
}
