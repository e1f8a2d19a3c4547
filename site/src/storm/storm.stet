// The whole storm: its water, its wind, its cloud, and the hail in the air and on the ground.
import shading { Vec2, exp, sin, vec2 }
import ../rules/water { StoneId, Water }
import ./cloud { Cloud }
import ./dice { Dice }
import ./hail { Flier, Hail }
import ./lightning { Lightning }
import ./updraft { Updraft }

// Stones sweep up droplets this often, so it's also the time between a path's waypoints.
pub const beat_seconds: F32 = 0.1

// A stone that has reached the ground at `x`. It bounces on to `rest`, which is a little nearer
// the viewer, and melts once its `age` reaches its `lifetime`.
pub data Fallen { id: StoneId, x: F32, rest: Vec2, lifetime: F32, age: F32 = 0 }

pub fn Fallen.at(self) -> Vec2 {
  unsettled = exp(-@age * 2.2)
  @rest.mix(vec2(@x, 0), unsettled) + vec2(0, sin(@age * 6).abs() * unsettled * 0.7)
}

pub type Storm {
  pub readonly water: Water,
  pub readonly cloud: Cloud,
  pub readonly updraft: Updraft = Updraft {},
  pub readonly hail: Hail = Hail(),
  pub readonly fallen: List<Fallen> = [],
  pub readonly lightning: Lightning,
  pub readonly time: F64 = 0.0,
  since_beat: F32 = 0,
  dice: Dice,
}

pub fn Storm.new(seed: Int) -> Storm {
  var water = Water(), dice = Dice(seed)
  cloud = Cloud(edit water, edit dice)
  Storm { water, cloud, lightning: Lightning(seed + 1), dice }
}

// `seconds` is at most a beat, and `hand` is where someone is holding the core, if they are.
pub fn Storm.step(edit self, seconds: F32, hand: Vec2?) {
  @time += seconds
  @updraft.step(F32(@time), seconds, hand)
  @cloud.step(edit @water, edit @dice, @updraft, seconds)
  for flier in @hail.fly(@water, @updraft, seconds) { @land(flier) }
  @thaw(seconds)
  aloft = @hail.aloft.sum(flier => @water.stone(flier.id).mass)
  @lightning.step(@updraft.core, F32(aloft) / 1e6, seconds)

  @since_beat += seconds
  if @since_beat >= beat_seconds {
    @since_beat -= beat_seconds
    @hail.sweep(edit @water, @cloud, beat_seconds)
    @hail.seed(edit @water, edit @dice, @cloud, @updraft.core)
  }
}

// The stone's path ends with a waypoint on the ground, where it sweeps up nothing.
fn Storm.land(edit self, flier: Flier) {
  @water.sweep(flier.id, hail.place_of(vec2(flier.at.x, 0)), 0, 0)
  lifetime = 4 + hail.diameter(@water.stone(flier.id).mass) * 6
  rest = vec2(flier.at.x + @dice.between(-2.4, 2.4), @dice.between(-0.5, 0.1))
  @fallen.push(Fallen { id: flier.id, x: flier.at.x, rest, lifetime })
}

fn Storm.thaw(edit self, seconds: F32) {
  for edit stone in @fallen {
    stone.age += seconds
    if stone.age >= stone.lifetime { @water.melt(stone.id) }
  }

  @fallen.retain(stone => stone.age < stone.lifetime)
}

// The stone on the ground that's nearest to a place, if any is near enough to have been meant.
pub fn Storm.fallen_nearest(self, place: Vec2) -> StoneId? {
  nearest = try @fallen.min_by(stone => ((stone.at() - place).length() * 1000).to_int_clamped())
  if (nearest.at() - place).length() < 1.5 { nearest.id } else { none }
}

pub fn Storm.fallen_largest(self) -> StoneId? {
  @fallen.max_by(stone => @water.stone(stone.id).mass)?.id
}

// Keeps a stone from melting for long enough to be fetched.
pub fn Storm.preserve(edit self, id: StoneId) {
  for edit stone in @fallen {
    if stone.id == id { stone.lifetime = max(stone.lifetime, stone.age + 12) }
  }
}

// A stone that has been picked up stays frozen until it's discarded.
pub fn Storm.pick_up(edit self, id: StoneId) { @fallen.retain(stone => stone.id != id) }

pub fn Storm.discard(edit self, id: StoneId) { @water.melt(id) }
