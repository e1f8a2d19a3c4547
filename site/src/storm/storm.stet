// The whole storm: its water, its wind, its cloud, and the hail in the air and on the ground.
import shading { Vec2, clamp, exp, sin, vec2 }
import ../rules/stone { Stone }
import ../rules/water { StoneId, Water }
import ./cloud { Cloud }
import ./dice { Dice }
import ./hail { Flier, Hail }
import ./lightning { Lightning }
import ./updraft { Updraft }

// Stones sweep up droplets this often, so it's also the time between a path's waypoints.
pub const beat_seconds: F32 = 0.1

// Stones come to rest no farther east or west than this, since a narrow window shows little more.
pub const field_edge: F32 = 6.5

// A stone that's asked for lasts at least this long. She needs under five seconds to fetch it, so
// it's still whole when she gets there, though stones shrink away in their last three.
const preserved_seconds: F32 = 12

// A stone that has reached the ground at `x`. It bounces on to `rest`, which is a little nearer
// the viewer, and melts once its `age` reaches its `lifetime`.
pub data Fallen { id: StoneId, x: F32, rest: Vec2, lifetime: F32, age: F32 = 0 }

pub fn Fallen.at(self) -> Vec2 {
  unsettled = exp(-@age * 2.2)
  @rest.mix(vec2(@x, 0), unsettled) + vec2(0, sin(@age * 6).abs() * unsettled * 0.7)
}

fn Fallen.has_melted(self, followed: StoneId?) -> Bool { @id != followed and @age >= @lifetime }

pub type Storm {
  pub readonly water: Water,
  pub readonly cloud: Cloud,
  pub readonly updraft: Updraft = Updraft {},
  pub readonly hail: Hail = Hail(),
  pub readonly fallen: List<Fallen> = [],
  pub readonly lightning: Lightning,
  pub readonly time: F64 = 0.0,
  since_beat: F32 = 0,
  dice: Dice,
}
  // No stone is in two places at once, and none that has melted is in any.
  claim every id: StoneId {
    @places_of(id) <= if @water.stones.has(id) { 1 } else { 0 }
  }

// How many times a stone appears in the air and on the ground.
pub spec fn Storm.places_of(self, id: StoneId) -> Int {
  hail.count_of(id, @hail.aloft) + count_of(id, @fallen)
}

pub spec fn count_of(id: StoneId, fallen: [Fallen]) -> Int { fallen.count(stone => stone.id == id) }

// The stone, if it's counted as ice but is neither in the air nor on the ground.
pub spec fn Storm.kept(self, id: StoneId) -> Stone? {
  if @places_of(id) == 0 { @water.stones.get(id) } else { none }
}

pub fn Storm.new(seed: Int) -> Storm {
  claim result.water.stones.is_empty()

  var water = Water(), dice = Dice(seed)
  cloud = Cloud(edit water, edit dice)
  Storm { water, cloud, lightning: Lightning(seed + 1), dice }
}

// `seconds` is at most a beat, and `hand` is where someone is holding the core, if they are.
pub fn Storm.step(edit self, seconds: F32, hand: Vec2?, followed: StoneId? = none) {
  // The storm never loses track of a stone, and never touches one that has been picked up.
  claim every id: StoneId { @kept(id) == (old self).kept(id) }

  // The stone that's being followed doesn't melt, and its buried rings don't change.
  claim if followed is some(id) { @water.has_only_grown(id, old @water) }

  @time += seconds
  @updraft.step(F32(@time), seconds, hand)
  @cloud.step(edit @water, edit @dice, @updraft, seconds)
  @fly(seconds)
  @thaw(seconds, followed)
  aloft = @hail.aloft.sum(flier => @water.stone(flier.id).mass)
  @lightning.step(@updraft.core, F32(aloft) / 1e6, seconds)

  @since_beat += seconds
  if @since_beat >= beat_seconds {
    @since_beat -= beat_seconds
    @beat()
  }
}

fn Storm.beat(edit self) {
  claim every id: StoneId { @water.has_only_grown(id, old @water) }
  claim every id: StoneId { @kept(id) == (old self).kept(id) }

  @hail.sweep(edit @water, @cloud, beat_seconds)
  @hail.seed(edit @water, edit @dice, @cloud, @updraft.core)
}

fn Storm.fly(edit self, seconds: F32) {
  claim every id: StoneId { @water.has_only_grown(id, old @water) }
  claim every id: StoneId { @kept(id) == (old self).kept(id) }

  landed = @hail.fly(@water, @updraft, seconds)
  for at, flier in landed {
    // Those that are still to be put on the ground are in no place for the moment.
    invariant every id: StoneId {
      if hail.count_of(id, landed[at..]) > 0 {
        hail.count_of(id, landed[at..]) == 1
          and @kept(id) is not none
          and (old self).kept(id) is none
      } else {
        @kept(id) == (old self).kept(id)
      }
    }

    invariant every id: StoneId { @water.has_only_grown(id, old @water) }

    @land(flier)
  }
}

// The stone's path ends with a waypoint on the ground, where it sweeps up nothing.
fn Storm.land(edit self, flier: Flier) {
  proved require @kept(flier.id) is not none
  claim @kept(flier.id) is none
  claim every id: StoneId { @water.has_only_grown(id, old @water) }
  claim hail.ends_at(@water.stones.get(flier.id), vec2(flier.at.x, 0))
  claim every id: StoneId { id == flier.id or @kept(id) == (old self).kept(id) }

  @water.pass_dry(flier.id, hail.place_of(vec2(flier.at.x, 0)))
  lifetime = 4 + hail.diameter(@water.stone(flier.id).mass) * 6
  rest = vec2(within_field(flier.at.x + @dice.between(-2.4, 2.4)), @dice.between(-0.5, 0.1))
  @fallen.push(Fallen { id: flier.id, x: flier.at.x, rest, lifetime })
}

// A stone that would bounce out of the field rebounds a little, so they don't pile up at its edge.
fn within_field(x: F32) -> F32 {
  claim if x.abs() <= field_edge { result == x }
  claim if x.is_finite() { result.abs() <= field_edge }

  inside = clamp(x, -field_edge, field_edge)
  clamp(inside - (x - inside) * 0.3, -field_edge, field_edge)
}

fn Storm.thaw(edit self, seconds: F32, followed: StoneId?) {
  claim if followed is some(id) { @water.stones.get(id) == (old @water).stones.get(id) }
  claim every id: StoneId { @kept(id) == (old self).kept(id) }

  for edit stone in @fallen {
    stone.age += seconds

    // Otherwise it would vanish as soon as it was no longer followed.
    if stone.id == followed { stone.lifetime += seconds }
  }

  melted = @fallen.filter(stone => stone.has_melted(followed))
  @fallen.retain(stone => not stone.has_melted(followed))
  prove every id: StoneId {
    count_of(id, @fallen) + count_of(id, melted) == count_of(id, old @fallen)
  }

  for at, stone in melted {
    // Those that are still to melt are in no place for the moment.
    invariant every id: StoneId {
      if count_of(id, melted[at..]) > 0 {
        count_of(id, melted[at..]) == 1 and @kept(id) is not none and (old self).kept(id) is none
      } else {
        @kept(id) == (old self).kept(id)
      }
    }

    @discard(stone.id)
  }
}

pub fn Storm.has_landed(self, id: StoneId?) -> Bool { @fallen.any(stone => stone.id == id) }

// Where a stone is, if it's in the air or on the ground.
pub fn Storm.position_of(self, id: StoneId) -> Vec2? {
  claim (result is none) == (@places_of(id) == 0)

  if @hail.aloft.first_where(flier => flier.id == id) is some(flier) { return flier.at }
  (try @fallen.first_where(stone => stone.id == id)).at()
}

// The stone on the ground that's nearest to a place, however far off that is.
pub fn Storm.fallen_nearest(self, place: Vec2) -> Fallen? {
  @fallen.min_by(stone => ((stone.at() - place).length() * 1000).to_int_clamped())
}

// The stones on the ground, from west to east.
pub fn Storm.fallen_in_a_row(self) -> List<Fallen> {
  claim is_permutation(result, @fallen)

  @fallen.sorted_by(stone => hail.place_of(stone.rest).east)
}

pub fn Storm.fallen_largest(self) -> StoneId? {
  claim (result is none) == @fallen.is_empty()
  claim if result is some(id) {
    count_of(id, @fallen) > 0
      and every other in @fallen { @water.stones[other.id].mass <= @water.stones[id].mass }
  }

  @fallen.max_by(stone => @water.stone(stone.id).mass)?.id
}

// Keeps a stone from melting for long enough to be fetched.
pub fn Storm.preserve(edit self, id: StoneId) {
  claim every other: StoneId { @kept(other) == (old self).kept(other) }

  for edit stone in @fallen {
    if stone.id == id {
      stone.lifetime = max(stone.lifetime, stone.age + preserved_seconds)
    }
  }
}

// A stone that has been picked up stays frozen until it's discarded.
pub fn Storm.pick_up(edit self, id: StoneId) {
  proved require count_of(id, @fallen) > 0
  claim @kept(id) is not none and (old self).kept(id) is none
  claim every other: StoneId { other == id or @kept(other) == (old self).kept(other) }
  claim identical(@water, old @water)

  @fallen.retain(stone => stone.id != id)
}

pub fn Storm.discard(edit self, id: StoneId) {
  proved require @kept(id) is not none
  claim @kept(id) is none
  claim every other: StoneId { other == id or @kept(other) == (old self).kept(other) }
  claim every other: StoneId {
    other == id or @water.stones.get(other) == (old @water).stones.get(other)
  }

  @water.melt(id)
}

// Stones from an earlier storm are kept like those that were picked up, if there's water for them.
pub fn Storm.take_in(edit self, stones: Map<StoneId, Stone>) -> Bool {
  proved require every id, _ in stones { id < @water.least_id }
  claim if result {
    every id: StoneId {
      @kept(id) == if stones.has(id) { stones.get(id) } else { (old self).kept(id) }
    }
  }

  @water.take_in(stones)
}
