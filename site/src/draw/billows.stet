// A sheet of cauliflower shapes, which is drawn once and then stamped for every puff. Each is a
// heap of lumps. Its red and green say which way the surface faces, and its blue how exposed it is.
import gpu
import graphics as g
import math { tau }
import shading {
  Camera2d, Quad, Rgba, Vec2, direction, floor, random, rgba, smoothstep, sqrt, transparent, vec2,
}
import ./shapes { rough_noise }

const per_side = 4
const lumps_per_billow = 90

// Each billow has a square that's 2.0 across, and `offset` is from its middle.
data Lump { middle: Vec2, offset: Vec2, radius: F32, depth: F32 }

pub fn create_sheet() -> g.Texture {
  lumps = List.filled_by(per_side * per_side * lumps_per_billow, lump).sorted_by(one => one.depth)
  g.create_texture_by_drawing(1024, 1024, transparent, (edit pass) => {
    pass.camera = Camera2d { top_left: Vec2.zero(), size: vec2(2, 2) * F32(per_side) }
    pass.draw_quads(
      gpu.Buffer.of(lumps),
      :alpha,
      one => Quad.square(one.middle + one.offset, one.radius + 0.06),
      (pixel, one) => one.color_at(pixel.position_2d()),
    )
  })
}

// The first few lumps of a billow are large and near its middle, and the rest stud their surface.
fn lump(index: Int) -> Lump {
  (billow, rank) = (index / lumps_per_billow, F32(index % lumps_per_billow))
  radius = 0.05 + 0.5 / (1 + rank * 0.22) * (0.7 + random(index * 3) * 0.3)
  outward = if rank == 0 { 0 } else { sqrt(random(index * 3 + 1) * 0.85 + 0.15) }
  reach = min(0.9 - radius, 0.5 + random(index * 3 + 2) * 0.26)
  Lump {
    middle: vec2(F32(billow % per_side), F32(billow / per_side)) * 2 + vec2(1, 1),
    offset: direction(rank * 2.4 + random(billow) * tau) * (outward * reach),
    radius,
    depth: if rank == 0 { -1 } else { -outward * 0.6 - radius },
  }
}

fn Lump.color_at(self, at: Vec2) -> Rgba {
  fray = vec2(rough_noise(at * 9), rough_noise(at * 9 + vec2(31, 7))) - vec2(0.5, 0.5)
  on_lump = (at + fray * 0.11 - @middle - @offset) / @radius
  facing = on_lump * 0.42 + (at - @middle) * 0.75

  // A lump's outer edge is crisp, and its inner one melts into the heap.
  outerness = smoothstep(-0.6, 0.7, on_lump.dot(@offset.normalize_or_zero()))
  alpha = smoothstep(1, 0.1 + outerness * 0.72, on_lump.length())
  rgba(facing.x, facing.y, outerness, alpha)
}

// Where a point of a billow is on the sheet. `seed` runs from 0.0 to 1.0, and chooses the billow.
pub fn place_on_sheet(seed: F32, uv: Vec2) -> Vec2 {
  row = floor(seed * F32(per_side))
  column = floor((seed * F32(per_side) - row) * F32(per_side))
  (vec2(column, row) + uv) / F32(per_side)
}
