import shading { direction }
import ../rules/air { Ice }
import ../storm/storm { harvest_with }

// These run the cut face's shader on the CPU, which is quick enough to see thousands of rings.
// This is the face's radius in a large window, in pixels.
const radius: F32 = 160

// How red the face is at a depth, all the way round. White ice has red in it, and clear ice little.
fn redness(face: Face, bands: gpu.Buffer<F32>, depth: F32) -> F32 {
  points = List.filled_by(12, k => face.outline.point_at(depth, direction(F32(k) * 0.52)))
  points.sum(point => face.color_at(point, bands).r) / 12
}

// Clear ice is under 0.2, and white over 0.4. Edges are frayed and smoothed, so a ring of a few
// pixels has some of its neighbors' color, and one of a single pixel is only a tint.
fn expect_ice(kind: Ice, red: F32, pixels: F32) {
  (least_white, most_clear): (F32, F32) = if pixels >= 4 {
    (0.4, 0.2)
  } else if pixels >= 2 {
    (0.3, 0.3)
  } else {
    (0.2, 0.35)
  }

  if pixels >= 1 {
    expect if kind == :white { red > least_white } else { red < most_clear }
  }
}

test "every ring that's as wide as a pixel can be seen, and a wider one shows its kind of ice" {
  set_time_limit(2m)
  var thin_rings = 0
  for height in [F32(4), 6, 9.5] {
    for id, stone in harvest_with(vec2(0, height)) {
      specimen = Specimen(id, stone)
      face = Face { center: Vec2.zero(), radius, outline: specimen.outline(), slot: 0 }
      bands = gpu.Buffer.of(bands_of(specimen))
      var buried = 0, inner: F32 = 0
      for layer in stone.layers {
        buried += layer.mass
        outer = (F32(buried) / F32(stone.mass)).cbrt()
        expect_ice(layer.ice, redness(face, bands, (inner + outer) / 2), (outer - inner) * radius)
        if 1 / radius <= outer - inner < 0.07 { thin_rings += 1 }
        inner = outer
      }
    }
  }

  expect thin_rings > 50
}
