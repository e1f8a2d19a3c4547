// The storm's rising core, and the wind that it drives.
// Places are in kilometers, with x running east and y up from the ground. Time is sped up, so that
// a round trip takes seconds, and speeds are in kilometers for each second on the screen.
import shading { Vec2, clamp, exp, mix, sin, smoothstep, tanh, vec2 }

// The wind that a speed of 1.0 stands for.
pub const meters_per_second: F32 = 15

const resting_strength: F32 = 2.1
const held_strength: F32 = 3.1
const half_width: F32 = 1.3
const reach_above: F32 = 2.9
const reach_below: F32 = 4.2
const ceiling: F32 = 12.5

// Half the width of the line that the amber ring is drawn with.
pub const ring_stroke: F32 = 0.018

// From here, the stones circle across the height at which clear ice gives way to white.
const home: Vec2 = vec2(0, 6.9)

// `anchor` is where the core was last put. It wanders around there once it's let go, and `wander`
// grows from 0.0 to 1.0 as it does.
pub data Updraft {
  core: Vec2 = home,
  strength: F32 = resting_strength,
  anchor: Vec2 = home,
  wander: F32 = 1,
}

// `hand` is where someone is holding the core, if they are. Holding it also strengthens it.
pub fn Updraft.step(edit self, time: F32, seconds: F32, hand: Vec2?) {
  if hand is some(place) {
    (@anchor, @wander) = (within_reach(place), 0)
  } else {
    @anchor = @anchor.mix(home, seconds * 0.03 * @wander)
    @wander = min(@wander + seconds * 0.15, 1)
  }

  drift = vec2(sin(time * 0.11) * 1.1 + sin(time * 0.29) * 0.3, sin(time * 0.19) * 0.5)
  @core = @core.mix(within_reach(@anchor + drift * @wander), seconds * 4)

  gust = sin(time * 0.13) * 0.25 + sin(time * 0.37) * 0.12
  wanted = if hand is none { resting_strength + gust } else { held_strength }
  @strength = mix(@strength, wanted, seconds * 0.9)
}

// How much of its strength the core owes to being held, from 0.0 to 1.0.
pub fn Updraft.boost(self) -> F32 { smoothstep(resting_strength + 0.4, held_strength, @strength) }

// The amber ring swells as the core is held, and pulses a little.
pub fn Updraft.ring_radius(self, time: F32) -> F32 {
  0.46 + @boost() * 0.12 + sin(time * 2.5) * 0.02
}

pub fn within_reach(place: Vec2) -> Vec2 { vec2(clamp(place.x, -5, 5), clamp(place.y, 3, 9.5)) }

// Air flows in under the core, up through it, out above it and down at the sides. It runs along the
// contours of one function, so it never piles up anywhere.
pub fn Updraft.wind(self, at: Vec2) -> Vec2 {
  nudge: F32 = 0.02
  here = @stream(at)
  vec2(here - @stream(at + vec2(0, nudge)), @stream(at + vec2(nudge, 0)) - here) / nudge
}

fn Updraft.stream(self, at: Vec2) -> F32 {
  offset = at - @core
  across = half_width * tanh(offset.x / half_width) / (1 + offset.x * offset.x / 60)
  along = exp(-(offset.y / (if offset.y > 0 { reach_above } else { reach_below })).powi(2))
  @strength * across * along * smoothstep(0, 2, at.y) * smoothstep(ceiling, ceiling - 2.5, at.y)
}
