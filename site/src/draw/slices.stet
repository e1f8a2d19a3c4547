// Draws the cut stones: the large one that's being read, and the small ones on the tray.
import gpu
import graphics as g
import shading {
  Quad, Rgb, Rgba, Vec2, exp, floor, fract, mix, noise, rgb, saturate, smoothstep, transparent,
  vec2,
}
import ../bench/bench { Bench }
import ../bench/specimen { Outline, Specimen }
import ../layout { Layout, Rect }
import ./light { reading_amber }
import ./shapes { rough_noise }

// A face is sampled at this many depths, which is more than it has pixels along its radius.
const band_count = 320

// `slot` is the stone's place on the tray, and a followed stone's comes after those. The ring
// that has a border lies between the depths `inner` and `outer`, which are equal if none has.
data Face {
  center: Vec2,
  radius: F32,
  outline: Outline,
  slot: Int,
  parting: F32 = 1,
  inner: F32 = 0,
  outer: F32 = 0,
}

pub fn draw(edit pass: g.RenderPass, bench: Bench, layout: Layout) {
  open = bench.specimen() else return
  var bands = bench.tray.flat_map(bands_of)
  if bench.shows_followed() { bands += bands_of(open) }
  var faces = List<Face>()
  for k, kept in bench.tray {
    place = layout.tray_slot(k)
    scale = 0.35 + 0.65 * (F32(kept.stone.mass) / F32(bench.heaviest())).cbrt()
    faces.push(Face {
      center: place.center(),
      radius: place.radius() * scale,
      outline: kept.outline(),
      slot: k,
    })
  }

  (inner, outer) = open.edges(bench.ring() else return)
  faces.push(Face {
    center: layout.slice.center(),
    radius: layout.slice.radius(),
    outline: open.outline(),
    slot: bench.open_slot() else bench.tray.size,
    parting: bench.parting(),
    inner,
    outer,
  })

  all_bands = gpu.Buffer.of(bands)
  pass.draw_quads(
    gpu.Buffer.of(faces),
    :premultiplied,
    face => Quad.square(face.center, face.radius * 1.4),
    (pixel, face) => face.color_at((pixel.position_2d() - face.center) / face.radius, all_bands),
  )
}

// How milky the ice is at each depth, from 0.0 to 1.0. Its layer decides between clear and white,
// and the cold at that moment shades it.
fn bands_of(specimen: Specimen) -> List<F32> {
  List.filled_by(band_count, k => {
    moment = specimen.moment_at((F32(k) + 0.5) / F32(band_count))
    cold = F32(-specimen.stone.path[moment].place.celsius()) / 20
    match specimen.stone.layers[specimen.stone.ring_at(moment)].ice {
      :clear => cold.powi(4) * 0.12
      :white => min(0.72 + (cold - 1) * 0.55, 1)
    }
  })
}

fn Face.milkiness(self, depth: F32, bands: gpu.Buffer<F32>) -> F32 {
  position = depth * F32(band_count) - 0.5
  first = @slot * band_count
  mix(
    bands.items()[first + position.to_int_clamped(0, band_count - 1)],
    bands.items()[first + (position + 1).to_int_clamped(0, band_count - 1)],
    fract(position),
  )
}

fn Face.color_at(self, offset: Vec2, bands: gpu.Buffer<F32>) -> Rgba {
  (depth, pixel) = (@outline.depth_at(offset), 1 / @radius)
  cover = smoothstep(1 + pixel, 1 - pixel, depth)
  halo = rgb(0.02, 0.07, 0.12) * (smoothstep(1.35, 0.9, depth).powi(2))

  // Two samples smooth the rings of a small face, which are thinner than its pixels.
  frayed = depth + (noise(offset * 26) - 0.5) * 0.014
  milk = (@milkiness(frayed - pixel * 0.35, bands) + @milkiness(frayed + pixel * 0.35, bands)) / 2
  face = @with_border(ice(offset, depth, milk), depth)
  @under_halves(halo.mix(face, cover).with_alpha(cover), offset)
}

// Clear ice is dark, with long crystals that point outward. White ice is full of tiny bubbles.
fn ice(offset: Vec2, depth: F32, milk: F32) -> Rgb {
  outward = offset.normalize_or_zero()
  crystals = floor(rough_noise(outward * 7 + offset * 3.5) * 9) / 9
  bubbles = smoothstep(0.86, 0.95, noise(offset * 58)) * noise(offset * 7)
  glass = rgb(0.002, 0.05, 0.13)
      .mix(rgb(0.03, 0.3, 0.46), saturate(crystals * 1.1 - 0.25 + offset.dot(vec2(0.2, 0.25))))
    + rgb(0.3, 0.5, 0.6) * bubbles
  fibers = noise(outward * 30 + offset * 9) * 0.14
    + noise(offset * 80) * 0.12
    + noise(vec2(depth * 70, 0)) * 0.1
  frost = rgb(0.86, 0.92, 0.98) * (0.74 + fibers)

  rim = rgb(0.35, 0.6, 0.75)
    * (smoothstep(0.94, 1, depth).powi(2) * (0.7 - outward.dot(vec2(0.3, 0.4))))
  sheen = rgb(0.02, 0.035, 0.045) * exp(-((offset.dot(vec2(0.75, 0.66)) + 0.35) * 5).powi(2))
  glass.mix(frost, milk.pow(1.4)) + rim + sheen
}

fn Face.with_border(self, color: Rgb, depth: F32) -> Rgb {
  if @outer == @inner { return color }
  from_inner = if @inner == 0 { 1 } else { (depth - @inner).abs() }
  line = smoothstep(1.7, 0.5, min(from_inner, (depth - @outer).abs()) * @radius)
  color.mix(reading_amber, line * smoothstep(0.8, 1, @parting))
}

// The stone arrives whole. A blade runs down it, and the near half falls away to either side.
fn Face.under_halves(self, face: Rgba, offset: Vec2) -> Rgba {
  if @parting >= 1 { return face }
  gap = smoothstep(0.35, 1, @parting)
  if offset.x.abs() < gap * 0.45 { return face }

  on_half = offset - vec2(offset.x.sign() * gap * 0.45, gap * gap * 0.1)
  depth = @outline.depth_at(on_half)
  knobs = rough_noise(on_half * 4.5) - rough_noise(on_half * 4.5 + vec2(0.15, 0.2))
  lit = saturate(0.55 - on_half.dot(vec2(0.35, 0.42)) - knobs * 1.3)
  blade = smoothstep(0.02, 0, on_half.x.abs()) * smoothstep(0.1, 0, on_half.y + 1 - @parting * 6)
  skin = rgb(0.04, 0.16, 0.3).mix(rgb(0.75, 0.88, 1), lit * lit).mix(reading_amber, blade)
  face.mix(skin.opaque(), smoothstep(1.01, 0.99, depth) * (1 - gap * gap))
}

// The bench is a pane of smoked glass in front of the scene.
pub fn smoked(scene: Rgb, point: Vec2, bench: Rect) -> Rgb {
  outside =
    ((point - bench.center()).abs() - bench.size / 2 + vec2(16, 16)).max(Vec2.zero()).length() - 16
  edge = rgb(0.03, 0.04, 0.06) * smoothstep(-2, -0.5, outside)
  scene.mix(scene * 0.035 + rgb(0.003, 0.006, 0.014) + edge, smoothstep(0.5, -0.5, outside))
}
