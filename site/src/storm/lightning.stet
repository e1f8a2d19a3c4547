// Ice that tumbles through a cloud charges it, so the more hail there is aloft, the more it
// flashes.
import shading { Vec2, direction, exp, vec2 }
import ./dice { Dice }

// Strikes are never closer together than this, however much ice there is.
pub const least_gap_seconds: F32 = 5

// A strike takes a kilogram of ice this many seconds.
const seconds_per_strike: F32 = 4.5
const strike_height: F32 = 0.3

// One straight piece of a bolt. `weight` is 1.0 for the main channel, and less for its branches.
pub data Spark { from: Vec2, to: Vec2, weight: F32 }

// `age` is how long ago the latest bolt left its `source`.
pub type Lightning {
  pub readonly sparks: List<Spark> = [],
  pub readonly source: Vec2 = Vec2.zero(),
  age: F32 = least_gap_seconds,
  charge: F32 = 0,
  dice: Dice,
}

pub fn Lightning.new(seed: Int) -> Lightning { Lightning { dice: Dice(seed) } }

// How bright the latest bolt still is, from 0.0 to 1.0.
pub fn Lightning.flash(self) -> F32 {
  if @age < 1.5 { exp(-@age * 4.5) } else { 0 }
}

pub fn Lightning.step(edit self, core: Vec2, kilograms_aloft: F32, seconds: F32) {
  @age += seconds
  @charge += kilograms_aloft * seconds / seconds_per_strike
  if @charge < 1 or @age < least_gap_seconds { return }

  // It strikes well to the east of the core, since the watcher usually stands to the west.
  (@age, @charge, @sparks) = (0, 0, [])
  @source = vec2(core.x + @dice.between(2.2, 4), @dice.between(4, 9))
  @grow(@source, 0, 1, 120)
}

// A channel staggers downward, and now and then throws off a fainter one.
fn Lightning.grow(edit self, start: Vec2, lean: F32, weight: F32, most_sparks: Int) {
  var tip = start
  for _ in 0..most_sparks {
    next = tip + direction(lean + @dice.between(-1, 1) - 1.5708) * @dice.between(0.08, 0.3)
    @sparks.push(Spark { from: tip, to: next, weight })
    if next.y < strike_height { return }
    if weight > 0.3 and @dice.chance(0.1) {
      @grow(next, @dice.between(-1.1, 1.1), weight * 0.45, 4 + @dice.below(9))
    }

    tip = next
  }
}
