// Draws the followed stone's path so far, and the viewfinder round it, which becomes an arrow while
// it's off the stage.
import shading { Rgb, Vec2, black, vec2 }
import ../balls
import ../layout { Layout }
import ../storm/hail
import ../world { World }
import ./light { followed_green }
import ./ribbons { Ribbon }
import ./stones

// The arrow's tip is this many pixels inside the stage.
const arrow_margin: F32 = 4

// This is in kilometers, since it's part of the scene, and so goes behind the bench.
pub fn path(world: World) -> List<Ribbon> {
  stone = (world.bench.followed else return []).stone
  now = world.storm.position_of(world.followed() else return []) else return []
  pixel = 1 / world.layout.pixels_per_km()
  pieces = List.filled_by(stone.path.size, moment => {
    next = stone.path.get(moment + 1)
    Ribbon {
      from: hail.position_of(stone.path[moment].place),
      to: next.map(point => hail.position_of(point.place)) else now,
      half_width: pixel,
      color: (stones.color_of(next else stone.path[moment]) * 1.5).opaque(),
      overlap: pixel * 0.2,
    }
  })

  casings(pieces, pixel) + pieces
}

// This is in the window's pixels, so it's as plain on a phone, and doesn't dim with the storm.
pub fn viewfinder(world: World) -> List<Ribbon> {
  followed = world.bench.followed else return []
  place = world.storm.position_of(followed.id) else return []
  point = world.layout.to_window(place)
  strokes = if world.layout.stage.has(point) {
    corners(point, balls.radius_of(followed.stone) * world.layout.pixels_per_km() + 7)
  } else {
    arrow(world.layout, point)
  }

  casings(strokes, 1.2) + strokes
}

// The four corners of a square.
fn corners(center: Vec2, reach: F32) -> List<Ribbon> {
  [vec2(1, 1), vec2(1, -1), vec2(-1, 1), vec2(-1, -1)].flat_map(way => {
    corner = center + way * reach
    [vec2(way.x, 0), vec2(0, way.y)].map(side => stroke(corner, corner - side * (reach * 0.6), 1.3))
  })
}

fn arrow(layout: Layout, target: Vec2) -> List<Ribbon> {
  tip = layout.stage.nearest_point(target, arrow_margin)
  back = (tip - target).normalize_or_zero()
  [back * 30, (back + back.perpendicular()) * 13, (back - back.perpendicular()) * 13].map(
    arm => stroke(tip, tip + arm, 2.2)
  )
}

fn stroke(from: Vec2, to: Vec2, half_width: F32) -> Ribbon {
  Ribbon { from, to, half_width, color: followed_green.opaque(), overlap: half_width }
}

// A dark edge lets a line be seen against sunlit cloud.
fn casings(lines: [Ribbon], width: F32) -> List<Ribbon> {
  lines.map(line => Ribbon {
    ..line,
    half_width: line.half_width + width,
    color: black.with_alpha(0.6),
  })
}
