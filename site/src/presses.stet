// What a press on the storm means. The world then does it.
import shading { Vec2 }
import ./balls
import ./layout { Layout }
import ./rules/water { StoneId }
import ./storm/hail { Flier }
import ./storm/storm { Fallen, Storm }
import ./storm/updraft

// A press at this height or below is meant for a stone, and never takes hold of the core.
pub const ground_height: F32 = 0.8

// A press that's on no stone reaches this far, to the middle of a flying one or a lying one.
const flier_reach_pixels: F32 = 24
const fallen_reach_km: F32 = 1.5

pub type Meaning = steer | follow(StoneId) | fetch(StoneId) | nothing

// The first of these that fits decides. A flying stone can only be chosen during a pause.
pub fn meaning_of(place: Vec2, storm: Storm, layout: Layout, is_paused: Bool) -> Meaning {
  claim if result is :follow(id) { is_paused and hail.count_of(id, storm.hail.aloft) > 0 }

  on_fallen = balls.in_front(balls.on_the_ground(storm), place)
  near_flier = if is_paused { flier_in_reach(place, storm, layout) } else { none }

  // In the sky, a press follows a stone that's near it, unless it's on the core, and otherwise
  // steers. A huge stone's bounce can take the top of it this high, and that counts as the ground.
  if place.y > ground_height and on_fallen is none {
    if near_flier is some(flier) and not is_on_core(place, storm) { return :follow(flier.id) }
    return :steer
  }

  // Near the ground, it's for the stone that's drawn under it, and flying ones are drawn in front.
  if is_paused and balls.in_front(balls.aloft(storm), place) is some(id) { return :follow(id) }
  if on_fallen is some(id) { return :fetch(id) }

  // On bare ground, it's for the nearest middle that's in reach.
  match (near_flier, fallen_in_reach(place, storm)) {
    (some(flier), some(fallen)) if (flier.at - place).length() <= (fallen.at() - place).length() =>
      :follow(flier.id)
    (_, some(fallen)) => :fetch(fallen.id)
    (some(flier), none) => :follow(flier.id)
    (none, none) => :nothing
  }
}

// Whether a place is on the amber ring, or inside it.
fn is_on_core(place: Vec2, storm: Storm) -> Bool {
  ring = storm.updraft.ring_radius(F32(storm.time)) + updraft.ring_stroke
  (place - storm.updraft.core).length() <= ring
}

fn flier_in_reach(place: Vec2, storm: Storm, layout: Layout) -> Flier? {
  nearest = try storm.hail.nearest(place)
  pixels = (nearest.at - place).length() * layout.pixels_per_km()
  if pixels <= flier_reach_pixels { nearest } else { none }
}

fn fallen_in_reach(place: Vec2, storm: Storm) -> Fallen? {
  nearest = try storm.fallen_nearest(place)
  if (nearest.at() - place).length() < fallen_reach_km { nearest } else { none }
}
