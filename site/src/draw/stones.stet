// Draws the hailstones in the air and on the ground, and the trails behind them.
import gpu
import graphics as g
import shading {
  Quad, Rgb, Rgba, Vec2, direction, exp, mix, noise, rgb, saturate, smoothstep, vec2,
}
import ../rules/air { Ice }
import ../rules/stone { Stone, Waypoint }
import ../rules/water { StoneId }
import ../storm/hail
import ../storm/storm { Storm }
import ./light { Light, clear_ice, marker, no_ice, white_ice }
import ./ribbons { Ribbon }

const trail_waypoints = 48

// The color that marks what was happening to a stone at a point of its path.
pub fn color_of(point: Waypoint) -> Rgb {
  if point.frozen == 0 { return no_ice }
  if point.place.ice() == Ice.white { white_ice } else { clear_ice }
}

pub fn trails(storm: Storm) -> List<Ribbon> {
  var pieces = List<Ribbon>()
  for flier in storm.hail.aloft {
    stone = storm.water.stone(flier.id)
    size = hail.diameter(stone.mass)
    var head = flier.at
    for back in 0..min(trail_waypoints, stone.path.size) {
      point = stone.path[stone.path.size - 1 - back]
      freshness = 1 - F32(back) / F32(trail_waypoints)
      tail = hail.position_of(point.place)
      pieces.push(Ribbon {
        from: head,
        to: tail,
        half_width: (0.008 + size * 0.007) * freshness,
        color: (color_of(point) * 1.3).with_alpha(freshness.powi(2) * min(0.3 + size * 0.14, 0.9)),
      })

      head = tail
    }
  }

  pieces
}

// `whiteness` is 1.0 if the outer layer is white, and 0.0 if it's clear.
pub data Ball { at: Vec2, radius: F32, whiteness: F32, turn: F32, glow: F32 }

// Stones are drawn thousands of times too large, or they couldn't be seen.
pub fn radius_of(stone: Stone) -> F32 { 0.035 + hail.diameter(stone.mass) * 0.025 }

pub fn Ball.of(stone: Stone, at: Vec2, turn: F32, glow: F32, scale: F32 = 1) -> Ball {
  Ball {
    at,
    radius: radius_of(stone) * scale,
    whiteness: if stone.layers.last()?.ice == Ice.white { 1 } else { 0 },
    turn,
    glow,
  }
}

pub fn aloft(storm: Storm) -> List<Ball> {
  storm.hail.aloft.map(flier => {
    Ball.of(storm.water.stone(flier.id), flier.at, F32(flier.id % 97) + flier.at.y * 1.5, 1)
  })
}

pub fn on_the_ground(storm: Storm) -> List<Ball> {
  storm.fallen.map(fallen => {
    left = smoothstep(0, 3, fallen.lifetime - fallen.age)
    Ball.of(storm.water.stone(fallen.id), fallen.at(), F32(fallen.id % 97), 0.15, scale: left * 0.8)
  })
}

// An arrowhead hangs over the stone that a person has asked for, until it's picked up.
pub fn mark(storm: Storm, asked_for: StoneId?) -> List<Ribbon> {
  fallen = storm.fallen.first_where(stone => stone.id == asked_for) else return []
  tip = fallen.at() + vec2(0, 0.3)
  [vec2(-0.18, 0.22), vec2(0.18, 0.22)].map(arm => {
    Ribbon {
      from: tip,
      to: tip + arm,
      half_width: 0.04,
      color: (marker * 2).opaque(),
      overlap: 0.03,
    }
  })
}

pub fn draw(edit pass: g.RenderPass, balls: [Ball], light: Light) {
  pass.draw_quads(
    gpu.Buffer.of(balls),
    :premultiplied,
    ball => Quad.square(ball.at, ball.radius * 3.5),
    (pixel, ball) => ball.color_at(pixel.position_2d(), light),
  )
}

fn Ball.color_at(self, at: Vec2, light: Light) -> Rgba {
  offset = (at - @at) / max(@radius, 0.001)
  tumbled = offset.rotate(direction(@turn))
  reach = offset.length() * (0.9 + noise(tumbled.normalize_or_zero() * 1.6) * 0.2)
  sunward = saturate(0.55 + offset.dot(vec2(-0.4, 0.42)) + (noise(tumbled * 3) - 0.5) * 0.3)
  glint = smoothstep(0.4, 0.1, (offset - vec2(-0.35, 0.38)).length())

  // Light passes through clear ice, and gathers on its far side.
  frosted = rgb(0.4, 0.45, 0.7).mix(white_ice * 2.4, sunward)
  glassy =
    clear_ice * (0.5 + (1 - sunward) * 1.3) + rgb(1, 1.3, 1.4) * (reach.powi(5) * 0.8 + glint * 2)
  cover = light.cover((reach - 1) * @radius)
  halo =
    clear_ice.mix(white_ice, @whiteness) * (exp(-reach * 1.1) * smoothstep(3.2, 1, reach) * @glow)
  (halo * 0.6).mix(glassy.mix(frosted, max(@whiteness, 0.6 - @glow)) * mix(0.5, 1, @glow), cover)
    .with_alpha(cover)
}
