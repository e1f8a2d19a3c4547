// The storm, and what a person is doing to it. Nothing here needs a GPU.
import shading { Vec2, vec2 }
import ./layout { Layout }
import ./storm/storm { Storm, beat_seconds }

// The storm has been going this long when the page opens, so that there's already hail to see.
const head_start_beats = 550

// `hand` is the place in the storm where the core is being held.
pub type World {
  pub readonly storm: Storm,
  pub readonly layout: Layout = Layout(vec2(960, 600)),
  pub readonly hand: Vec2? = none,
}

pub fn World.new(seed: Int) -> World {
  var world = World { storm: Storm(seed) }
  for _ in 0..head_start_beats { world.step(beat_seconds) }
  world
}

// Points are in the window's pixels.
pub type Input = press(Vec2) | move(Vec2) | release

pub fn World.resize(edit self, window: Vec2) { @layout = Layout(window) }

pub fn World.handle(edit self, input: Input) {
  match input {
    :press(point) => @hand = @layout.to_storm(point)
    :move(point) => if @hand is not none { @hand = @layout.to_storm(point) }
    :release => @hand = none
  }
}

pub fn World.step(edit self, seconds: F32) { @storm.step(seconds, @hand) }
