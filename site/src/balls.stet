// A whole stone as it looks in the storm. The shader and the pointer share this, so they agree
// about which stone is at a place. In a list of balls, the later ones are in front.
import shading { Vec2, direction, noise, smoothstep }
import ./rules/air { Ice }
import ./rules/stone { Stone }
import ./rules/water { StoneId }
import ./storm/hail
import ./storm/storm { Storm }

// `whiteness` is 1.0 if the outer layer is white, and 0.0 if it's clear.
pub data Ball { id: StoneId, at: Vec2, radius: F32, whiteness: F32, turn: F32, glow: F32 }

// Stones are drawn thousands of times too large, or they couldn't be seen.
pub fn radius_of(stone: Stone) -> F32 { 0.035 + hail.diameter(stone.mass) * 0.025 }

fn Ball.of(id: StoneId, stone: Stone, at: Vec2, turn: F32, glow: F32, scale: F32 = 1) -> Ball {
  Ball {
    id,
    at,
    radius: radius_of(stone) * scale,
    whiteness: if stone.layers.last()?.ice == Ice.white { 1 } else { 0 },
    turn: F32(id % 97) + turn,
    glow,
  }
}

// These are in front of those on the ground.
pub fn aloft(storm: Storm) -> List<Ball> {
  claim every ball in result { hail.count_of(ball.id, storm.hail.aloft) > 0 }

  storm.hail.aloft.map(flier => {
    Ball.of(flier.id, storm.water.stone(flier.id), flier.at, flier.at.y * 1.5, 1)
  })
}

pub fn on_the_ground(storm: Storm) -> List<Ball> {
  storm.fallen.map(fallen => {
    left = smoothstep(0, 3, fallen.lifetime - fallen.age)
    Ball.of(fallen.id, storm.water.stone(fallen.id), fallen.at(), 0, 0.15, scale: left * 0.8)
  })
}

// How far a place is from the middle, in radii.
pub fn Ball.offset_of(self, place: Vec2) -> Vec2 { (place - @at) / max(@radius, 0.001) }

// This is 0.0 at the middle, and 1.0 all along the outline, which is lumpy.
pub fn Ball.reach_of(self, place: Vec2) -> F32 {
  offset = @offset_of(place)
  offset.length() * (0.9 + noise(offset.rotate(direction(@turn)).normalize_or_zero() * 1.6) * 0.2)
}

pub fn Ball.covers(self, place: Vec2) -> Bool { @reach_of(place) <= 1 }

// The stone that's seen at a place, if there's one.
pub fn in_front(balls: [Ball], place: Vec2) -> StoneId? {
  claim (result is none) == every ball in balls { not ball.covers(place) }
  claim every k, ball in balls {
    if ball.covers(place) and every later in balls[k + 1..] { not later.covers(place) } {
      result == ball.id
    }
  }

  balls.last_where(ball => ball.covers(place))?.id
}
