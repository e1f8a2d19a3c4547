// Draws the hailstones in the air and on the ground, and the trails behind them.
import gpu
import graphics as g
import shading {
  Quad, Rgb, Rgba, Vec2, direction, exp, mix, noise, rgb, saturate, smoothstep, vec2,
}
import ../balls { Ball }
import ../rules/air { Ice }
import ../rules/stone { Waypoint }
import ../rules/water { StoneId }
import ../storm/hail
import ../storm/storm { Storm }
import ./light { Light, clear_ice, no_ice, reading_amber, white_ice }
import ./ribbons { Ribbon }

const trail_waypoints = 48

// The color that shows what was happening to a stone at a point of its path.
pub fn color_of(point: Waypoint) -> Rgb {
  if point.frozen == 0 { return no_ice }
  if point.place.ice() == Ice.white { white_ice } else { clear_ice }
}

pub fn trails(storm: Storm) -> List<Ribbon> {
  var pieces = List<Ribbon>()
  for flier in storm.hail.aloft {
    stone = storm.water.stone(flier.id)
    size = hail.diameter(stone.mass)
    var head = flier.at
    for back in 0..min(trail_waypoints, stone.path.size) {
      point = stone.path[stone.path.size - 1 - back]
      freshness = 1 - F32(back) / F32(trail_waypoints)
      tail = hail.position_of(point.place)
      pieces.push(Ribbon {
        from: head,
        to: tail,
        half_width: (0.008 + size * 0.007) * freshness,
        color: (color_of(point) * 1.3).with_alpha(freshness.powi(2) * min(0.3 + size * 0.14, 0.9)),
      })

      head = tail
    }
  }

  pieces
}

// An arrowhead hangs over the stone that a person has asked for, until it's picked up.
pub fn arrowhead(storm: Storm, asked_for: StoneId?) -> List<Ribbon> {
  fallen = storm.fallen.first_where(stone => stone.id == asked_for) else return []
  tip = fallen.at() + vec2(0, 0.3)
  [vec2(-0.18, 0.22), vec2(0.18, 0.22)].map(arm => {
    Ribbon {
      from: tip,
      to: tip + arm,
      half_width: 0.04,
      color: (reading_amber * 2).opaque(),
      overlap: 0.03,
    }
  })
}

pub fn draw(edit pass: g.RenderPass, balls: [Ball], light: Light) {
  pass.draw_quads(
    gpu.Buffer.of(balls),
    :premultiplied,
    ball => Quad.square(ball.at, ball.radius * 3.5),
    (pixel, ball) => color_at(ball, pixel.position_2d(), light),
  )
}

fn color_at(ball: Ball, at: Vec2, light: Light) -> Rgba {
  (whiteness, glow) = (ball.whiteness, ball.glow)
  (offset, reach) = (ball.offset_of(at), ball.reach_of(at))
  tumbled = offset.rotate(direction(ball.turn))
  sunward = saturate(0.55 + offset.dot(vec2(-0.4, 0.42)) + (noise(tumbled * 3) - 0.5) * 0.3)
  glint = smoothstep(0.4, 0.1, (offset - vec2(-0.35, 0.38)).length())

  // Light passes through clear ice, and gathers on its far side.
  frosted = rgb(0.4, 0.45, 0.7).mix(white_ice * 2.4, sunward)
  glassy =
    clear_ice * (0.5 + (1 - sunward) * 1.3) + rgb(1, 1.3, 1.4) * (reach.powi(5) * 0.8 + glint * 2)
  cover = light.cover((reach - 1) * ball.radius)
  halo =
    clear_ice.mix(white_ice, whiteness) * (exp(-reach * 1.1) * smoothstep(3.2, 1, reach) * glow)
  (halo * 0.6).mix(glassy.mix(frosted, max(whiteness, 0.6 - glow)) * mix(0.5, 1, glow), cover)
    .with_alpha(cover)
}
