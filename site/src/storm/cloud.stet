// The cloud is a crowd of puffs. Each condenses at the base, climbs the tower, spreads into the
// anvil and rains itself out, and then starts again.
import shading { Vec2, clamp, fract, mix, noise, sign, smoothstep, vec2 }
import ../rules/water { PuffId, Water, puff_count }
import ./dice { Dice }
import ./updraft { Updraft }

pub const base_height: F32 = 2.1
const anvil_height: F32 = 11.7

// A puff lives this long. It fills with droplets at the start, and rains them out at the end.
const puff_seconds: F32 = 48
const filling_share: F32 = 0.04
const raining_share: F32 = 0.12

// The milligrams of droplets in a typical puff.
pub const full_puff: F32 = 22_000

// A puff keeps to its `lane`, which runs from -1.0 to 1.0 across the tower, and beyond that for the
// lower clouds on its flanks. `progress` runs from 0.0 to 1.0 as it climbs to its `top`. `born` is
// when it set out, and `seed` is a random number that gives it its shape.
pub data Puff { at: Vec2, lane: F32, top: F32, progress: F32, born: F32, seed: F32 }

// `rainfall` is how hard it has been raining lately, in milligrams a second.
pub type Cloud { pub readonly puffs: List<Puff>, pub readonly rainfall: F32 = 0 }
  claim @puffs.size == puff_count

// The cloud starts fully grown. Stepping by the golden ratio spreads the puffs evenly through their
// lives, where random ages would leave holes.
pub fn Cloud.new(edit water: Water, edit dice: Dice) -> Cloud {
  claim identical(water.stones, old water.stones)

  var puffs = List<Puff>()
  for id in 0..puff_count {
    progress = fract(F32(id) * 0.618034)
    puffs.push(Puff.new(id, progress, -progress * puff_seconds, 0, edit dice))
    water.lift(id, milligrams(full_puff))
  }

  Cloud { puffs }
}

fn Puff.new(id: PuffId, progress: F32, born: F32, core_x: F32, edit dice: Dice) -> Puff {
  // The flanks are low, so their lanes are farther apart.
  share = mix(-1.32, 1.14, F32(id) / F32(puff_count))
  beyond = share - clamp(share, -1, 1)
  top = if beyond == 0 {
    anvil_height + dice.between(-0.5, 0.2) + smoothstep(0.4, 0, (share + 0.15).abs()) * 0.6
  } else {
    6.6 - beyond.abs() * 13 + dice.between(-0.7, 0.7)
  }

  var puff = Puff {
    at: Vec2.zero(),
    lane: share + beyond * 1.6,
    top,
    progress,
    born,
    seed: dice.between(0, 1),
  }

  puff.at = puff.home(core_x)
  puff
}

// Where the puff would be in still air. The tower has a wide foot and a waist, and its anvil is
// blown toward the east.
fn Puff.home(self, core_x: F32) -> Vec2 {
  height = mix(@top, base_height - 0.3, (1 - @progress).pow(1.6))
  foot = smoothstep(5, 1.5, height)
  anvil = smoothstep(8, 12.6, min(height, anvil_height)).powi(2)

  // Bulges ride up each side with the puffs, since the noise is fixed by when they were born.
  bulge = (noise(vec2(@born * 0.24, sign(@lane) * 9)) - 0.5) * 1.7
  width = 4.2 + foot * 1.1 + anvil * 5.5 + bulge * (1 - anvil)
  vec2(core_x * (1 - anvil * 0.4) + anvil * 2.4 + @lane * width, height)
}

pub fn Cloud.step(edit self, edit water: Water, edit dice: Dice, updraft: Updraft, seconds: F32) {
  claim identical(water.stones, old water.stones)

  aging = seconds * (0.6 + updraft.strength * 0.2) / puff_seconds
  var fallen = 0
  for id in 0..puff_count {
    edit puff = @puffs[id]
    puff.progress += aging
    if puff.progress >= 1 {
      fallen += water.shed(id, water.droplets[id])
      puff = Puff.new(id, puff.progress - 1, puff.born + puff_seconds, updraft.core.x, edit dice)
    } else if puff.progress > 1 - raining_share {
      left = (1 - puff.progress) / aging + 1
      fallen += water.shed(id, milligrams(F32(water.droplets[id]) / left))
    } else if puff.progress < filling_share {
      // A stronger updraft lifts more water.
      water.lift(
        id,
        milligrams(full_puff * (0.7 + updraft.strength * 0.16) * aging / filling_share),
      )
    }

    puff.drift(updraft, seconds)
  }

  @rainfall = mix(@rainfall, F32(fallen) / seconds, seconds * 0.3)
}

// How far east the cloud stands, which lags behind the core.
pub fn Cloud.middle(self) -> F32 { @puffs.sum(puff => puff.at.x) / F32(puff_count) }

pub fn milligrams(amount: F32) -> Size { amount.to_int_clamped(0, 1_000_000) }

// A puff is far too big to ride the core as a stone does, so the wind only bends its course.
fn Puff.drift(edit self, updraft: Updraft, seconds: F32) {
  @at += ((@home(updraft.core.x) - @at) * (0.7 + @seed * 0.2) + updraft.wind(@at) * 0.15) * seconds
}

// The droplets around a place. `richness` is about 1.0 inside the cloud and 0.0 in clear air, and
// `wettest` is the puff that has the most to give there, if any has some.
pub data Droplets { richness: F32, wettest: PuffId? }

// A puff reaches a kilometer from its center.
pub spec fn Cloud.reaches(self, id: PuffId, at: Vec2) -> Bool {
  (@puffs[id].at - at).length_squared() < 1
}

pub fn Cloud.droplets_at(self, water: Water, at: Vec2) -> Droplets {
  claim if result.wettest is some(id) { @reaches(id, at) }

  var sum: F32 = 0, most: F32 = 0, wettest: PuffId? = none
  for id in 0..puff_count {
    invariant if wettest is some(found) { @reaches(found, at) }

    nearness = 1 - (@puffs[id].at - at).length_squared()
    if nearness <= 0 { continue }
    share = nearness * F32(water.droplets[id]) / full_puff
    sum += share
    if share > most { (most, wettest) = (share, id) }
  }

  Droplets { richness: min(sum / 6, 1.4), wettest }
}
