// Who is holding the storm's core: any number of pointers, and the arrow keys.
import shading { Vec2 }

// An arrow key holds the core for this long.
const nudge_seconds: F32 = 2.5

pub type PointerId = Int

data Grip { pointer: PointerId, at: Vec2 }
data Nudge { at: Vec2, seconds_left: F32 }

// The grips are in the order in which they came down.
pub type Hands { grips: List<Grip> = [], nudge: Nudge? = none }
  // Nothing but its own lifting makes a pointer let go.
  claim every method except [lift] {
    every grip in old @grips { @has(grip.pointer) }
  }

pub fn Hands.new() -> Hands { Hands {} }

spec fn Hands.has(self, pointer: PointerId) -> Bool { @grips.any(grip => grip.pointer == pointer) }

pub spec fn Hands.without(self, pointer: PointerId) -> Hands {
  Hands { ..self, grips: @grips.filter(grip => grip.pointer != pointer) }
}

// Where the core is being held. The latest to take hold steers, and the others wait their turn.
pub fn Hands.place(self) -> Vec2? {
  claim (result is none) == (@grips.is_empty() and @nudge is none)

  if @nudge is some(nudge) { nudge.at } else { @grips.last()?.at }
}

pub fn Hands.has_a_pointer(self) -> Bool { not @grips.is_empty() }

pub fn Hands.press(edit self, pointer: PointerId, at: Vec2) {
  claim @has(pointer) and identical(@place(), some(at))

  @lift(pointer)
  @grips.push(Grip { pointer, at })
  @nudge = none
}

pub fn Hands.drag(edit self, pointer: PointerId, at: Vec2) {
  if @grips.find_where(grip => grip.pointer == pointer) is some(k) { @grips[k].at = at }
}

pub fn Hands.lift(edit self, pointer: PointerId) {
  claim every other: PointerId { @has(other) == (other != pointer and (old self).has(other)) }

  @grips.retain(grip => grip.pointer != pointer)
}

pub fn Hands.nudge_to(edit self, at: Vec2) { @nudge = Nudge { at, seconds_left: nudge_seconds } }

pub fn Hands.step(edit self, seconds: F32) {
  nudge = @nudge else return
  seconds_left = nudge.seconds_left - seconds
  @nudge = if seconds_left > 0 { Nudge { ..nudge, seconds_left } } else { none }
}
