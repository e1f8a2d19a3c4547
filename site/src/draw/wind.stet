// Shows the air: droplets that streak along with the wind, the ring round the core, and the
// two heights at which the ice changes.
import gpu
import graphics as g
import shading { Quad, Rgba, Vec2, exp, fract, random, rgb, saturate, sin, smoothstep, vec2 }
import ../balls { Ball }
import ../layout { Layout }
import ../rules/air
import ../storm/updraft { Updraft, ring_stroke }
import ./clouds
import ./light { Light, clear_ice, white_ice }
import ./shapes { disc, stroke }

const mote_count = 1100
const mote_seconds: F32 = 2.2

// A mote is only for show, and holds none of the storm's water. `life` runs from 0.0 to 1.0.
pub data Mote { at: Vec2, life: F32 }

pub fn new_motes(core: Vec2) -> gpu.Buffer<Mote> {
  gpu.Buffer.filled_by(mote_count, k => Mote { at: near(core, k), life: random(k +% 77_777) })
}

// Motes crowd toward the core, where the wind matters most.
fn near(core: Vec2, seed: Int) -> Vec2 {
  (across, up) = (random(seed *% 2) * 2 - 1, random(seed *% 2 +% 1) * 2 - 1)
  core + vec2(across * (1.4 + across * across * 3.4), up * 4.6 - 0.8)
}

pub fn blow(edit motes: gpu.Buffer<Mote>, updraft: Updraft, time: F32, seconds: F32) {
  round = (time * 10).to_int_clamped(0, 100_000_000) * mote_count
  motes.each((k, edit mote) => {
    mote.at += updraft.wind(mote.at) * seconds
    mote.life += seconds / mote_seconds
    if mote.life >= 1 {
      mote = Mote { at: near(updraft.core, round +% k), life: fract(mote.life) }
    }
  })
}

pub fn draw_motes(
  edit pass: g.RenderPass,
  motes: gpu.Buffer<Mote>,
  updraft: Updraft,
  map: g.Texture,
  light: Light,
) {
  pass.draw_quads(
    motes,
    :add,
    mote => Quad.stroke(mote.at, mote.at - updraft.wind(mote.at) * 0.26, light.pixel * 1.5),
    (pixel, mote) => {
      shape = (1 - (pixel.uv.y * 2 - 1).abs()) * (1 - pixel.uv.x)
      in_cloud = 0.15 + saturate(clouds.read_map(map, mote.at).thickness * 2) * 0.85
      heat = exp(-((mote.at - updraft.core) * vec2(0.9, 0.3)).length_squared())
      rgb(0.08, 0.11, 0.19)
        .mix(rgb(0.55, 0.28, 0.1), heat)
        .with_alpha(shape * in_cloud * max(sin(mote.life * 3.14), 0))
    },
  )
}

pub fn draw_core(edit pass: g.RenderPass, updraft: Updraft, light: Light) {
  pass.draw_quads(
    gpu.Buffer.of([updraft.core]),
    :add,
    core => Quad.square(core, 0.8),
    (pixel, core) => rgb(2.2, 1.15, 0.35)
      .with_alpha(core_cover(pixel.position_2d() - core, updraft, light, 0)),
  )
}

// The core is only light, so it would be lost in a bright path. While there's one in the sky, the
// core is drawn again in front of it, with a dark edge that spares any stone that's passing. This
// is in the window's pixels.
pub fn draw_core_in_front(
  edit pass: g.RenderPass,
  updraft: Updraft,
  light: Light,
  layout: Layout,
  aloft: [Ball],
  opacity: F32,
) {
  (scale, stage) = (layout.pixels_per_km(), layout.stage)
  balls = gpu.Buffer.of(aloft)
  pass.draw_quads(
    gpu.Buffer.of([layout.to_window(updraft.core)]),
    :premultiplied,
    core => Quad.square(core, 0.8 * scale),
    (pixel, core) => {
      offset = (pixel.position_2d() - core) * vec2(1, -1) / scale
      line = core_cover(offset, updraft, light, 0.4 / scale)
      var edge = core_cover(offset, updraft, light, 2.2 / scale) * 0.85
      for ball in balls.items() {
        edge *= 1 - light.cover(disc(updraft.core + offset, ball.at, ball.radius))
      }

      shown = if stage.has(pixel.position_2d()) { opacity } else { 0 }
      (rgb(1, 0.55, 0.16) * line).with_alpha(max(line, edge)) * shown
    },
  )
}

// How much of a pixel the ring and its climbing chevrons cover, if their lines are `spread` wider
// on each side.
fn core_cover(offset: Vec2, updraft: Updraft, light: Light, spread: F32) -> F32 {
  ring =
    light.cover((offset.length() - updraft.ring_radius(light.time)).abs() - ring_stroke - spread)
  climbing = vec2(offset.x.abs(), (fract(offset.y * 4 - light.time * 1.5) - 0.5) / 4)
  chevron = light.cover(stroke(climbing, vec2(0, 0.07), vec2(0.17, -0.07), 0.016 + spread))
  ring + chevron * smoothstep(0.36, 0.12, offset.y.abs())
}

pub fn draw_isotherms(edit pass: g.RenderPass, light: Light) {
  heights = gpu.Buffer.of([F32(air.freezing_height) / 1000, F32(air.white_ice_height) / 1000])
  pass.draw_quads(
    heights,
    :alpha,
    y => Quad.rectangle(vec2(0, y), vec2(200, light.pixel * 6), 0),
    (pixel, y) => {
      at = pixel.position_2d()
      dash = smoothstep(0.3, 0.22, (fract(at.x * 3.5) - 0.5).abs())
      line = smoothstep(light.pixel * 1.4, light.pixel * 0.3, (at.y - y).abs())
      (if y * 1000 < F32(air.white_ice_height) { clear_ice } else { white_ice }).with_alpha(
        line * dash * 0.28
      )
    },
  )
}
