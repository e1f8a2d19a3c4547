// How hailstones move. What they're made of is kept in the Water, under each one's id.
import math { pi }
import shading { Vec2, vec2 }
import ../rules/air { Place }
import ../rules/stone { Milligrams, Stone }
import ../rules/water { PuffId, StoneId, Water, puff_count }
import ./cloud { Cloud, milligrams }
import ./dice { Dice }
import ./updraft { Updraft }

pub const most_aloft = 32
const pellet_mass = 30
const milligrams_per_cubic_centimeter: F32 = 900

// How fast a stone's diameter grows in typical cloud, in centimeters for each kilometer of air that
// it falls through.
const growth_rate: F32 = 0.07

// How quickly a stone takes up the speed of the air around it.
const agility: F32 = 22

pub data Flier { id: StoneId, at: Vec2, velocity: Vec2 = Vec2.zero() }

pub type Hail { pub readonly aloft: List<Flier> = [] }

pub fn Hail.new() -> Hail { Hail {} }

pub spec fn count_of(id: StoneId, fliers: [Flier]) -> Int { fliers.count(flier => flier.id == id) }

// The width of a ball of ice, in centimeters.
pub fn diameter(mass: Milligrams) -> F32 {
  (F32(mass) / milligrams_per_cubic_centimeter * 6 / pi).cbrt()
}

// How fast a stone sinks through the air around it. It only rises where the air rises faster.
pub fn fall_speed(mass: Milligrams) -> F32 { 0.8 * diameter(mass).sqrt() }

pub fn place_of(at: Vec2) -> Place {
  claim is_at(result, at)

  Place { east: meters(at.x), height: meters(at.y) }
}

// A place is within a meter of a position each way, unless that's over 100 km from the storm.
pub spec fn is_at(place: Place, at: Vec2) -> Bool {
  (if at.x.abs() <= 100 { (F64(place.east) - F64(at.x) * 1000.0).abs() <= 1.01 })
    and (if at.y.abs() <= 100 { (F64(place.height) - F64(at.y) * 1000.0).abs() <= 1.01 })
}

// The stone's path ends at this position.
pub spec fn ends_at(stone: Stone?, at: Vec2) -> Bool {
  stone is some(found) and found.path.last() is some(point) and is_at(point.place, at)
}

fn meters(kilometers: F32) -> air.Meters { (kilometers * 1000).to_int_clamped(-100_000, 100_000) }

pub fn position_of(place: Place) -> Vec2 { vec2(F32(place.east), F32(place.height)) / 1000 }

// The stone aloft that's nearest to a place. Ids are given out in order, so a tie goes to the
// older.
pub fn Hail.nearest(self, place: Vec2) -> Flier? {
  claim (result is none) == @aloft.is_empty()
  claim if result is some(found) {
    count_of(found.id, @aloft) > 0 and every other in @aloft {
      found.meters_from(place) < other.meters_from(place)
        or found.meters_from(place) == other.meters_from(place) and found.id <= other.id
    }
  }

  @aloft.min_by(flier => (flier.meters_from(place), flier.id))
}

fn Flier.meters_from(self, place: Vec2) -> Int {
  ((@at - place).length() * 1000).round().to_int_clamped()
}

// Moves every stone, and returns those that have reached the ground.
pub fn Hail.fly(edit self, water: Water, updraft: Updraft, seconds: F32) -> List<Flier> {
  proved require every flier in @aloft { water.stones.has(flier.id) }
  claim every id: StoneId {
    count_of(id, @aloft) + count_of(id, result) == count_of(id, old @aloft)
  }

  // A long step is taken in short hops, so that a stone's course doesn't depend on its length.
  hops = (seconds * 60).round().to_int_clamped(1, 60)
  for edit flier in @aloft {
    sinking = vec2(0, fall_speed(water.stone(flier.id).mass))
    for _ in 0..hops {
      flier.hop(updraft.wind(flier.at) - sinking, seconds / F32(hops))
    }
  }

  landed = @aloft.filter(flier => flier.has_landed())
  @aloft.retain(flier => not flier.has_landed())
  landed
}

fn Flier.has_landed(self) -> Bool { @at.y <= 0 }

// A stone is slow to follow the wind, so each loop flings it a little wider than the last.
fn Flier.hop(edit self, wanted: Vec2, seconds: F32) {
  @velocity = @velocity.mix(wanted, seconds * agility)
  @at += @velocity * seconds
}

// Each stone sweeps up the droplets that it has fallen through, and adds a waypoint to its path.
pub fn Hail.sweep(self, edit water: Water, cloud: Cloud, seconds: F32) {
  proved require every flier in @aloft { water.stones.has(flier.id) }
  proved require every id: StoneId { count_of(id, @aloft) <= 1 }
  claim every id: StoneId { water.stones.has(id) == (old water).stones.has(id) }
  claim every id: StoneId {
    count_of(id, @aloft) > 0 or water.stones.get(id) == (old water).stones.get(id)
  }

  claim every id: StoneId { water.has_only_grown(id, old water) }

  // The waypoint is where the stone is, and the droplets come from the cloud around it.
  claim every flier in @aloft { ends_at(water.stones.get(flier.id), flier.at) }
  claim every puff: PuffId {
    water.droplets[puff] == (old water).droplets[puff]
      or any flier in @aloft { cloud.reaches(puff, flier.at) }
  }

  for flier in @aloft { flier.sweep(edit water, cloud, seconds) }
}

fn Flier.sweep(self, edit water: Water, cloud: Cloud, seconds: F32) {
  proved require water.stones.has(@id)
  claim ends_at(water.stones.get(@id), @at) and water.has_only_grown(@id, old water)
  claim every other: StoneId {
    other == @id or water.stones.get(other) == (old water).stones.get(other)
  }

  claim every puff: PuffId {
    water.droplets[puff] == (old water).droplets[puff] or cloud.reaches(puff, @at)
  }

  droplets = cloud.droplets_at(water, @at)
  puff = droplets.wettest else return water.pass_dry(@id, place_of(@at))
  mass = water.stone(@id).mass
  growth = growth_rate * droplets.richness * fall_speed(mass) * seconds
  wanted = F32(mass) * ((1 + growth / diameter(mass)).powi(3) - 1)
  water.sweep(@id, place_of(@at), puff, milligrams(wanted.ceil()))
}

// Now and then, a pellet freezes in a puff that's near the core.
pub fn Hail.seed(edit self, edit water: Water, edit dice: Dice, cloud: Cloud, core: Vec2) {
  claim every id: StoneId {
    if (old water).stones.has(id) {
      water.stones.get(id) == (old water).stones.get(id)
        and count_of(id, @aloft) == count_of(id, old @aloft)
    } else {
      count_of(id, @aloft) == count_of(id, old @aloft) + if water.stones.has(id) { 1 } else { 0 }
    }
  }

  // A pellet starts where its path does, in the puff that gave up the droplets.
  claim identical(@aloft, old @aloft)
    or @aloft.last() is some(flier) and ends_at(water.stones.get(flier.id), flier.at)
  claim every puff: PuffId {
    water.droplets[puff] == (old water).droplets[puff]
      or identical(@aloft.last()?.at, some(cloud.puffs[puff].at))
  }

  puff = dice.below(puff_count)
  at = cloud.puffs[puff].at
  if @aloft.size >= most_aloft or (at - core).length() > 2.8 { return }
  id = water.freeze_pellet(puff, place_of(at), pellet_mass) else return
  @aloft.push(Flier { id, at })
}
