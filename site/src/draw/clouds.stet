// Draws the cloud. Each puff is as large as the droplets in it, and is lit by what light gets
// through the others.
import gpu
import graphics as g
import shading {
  Camera2d, Quad, Rgb, Rgba, Vec2, direction, exp, fract, mix, noise, rgb, rgba, saturate,
  smoothstep, transparent, vec2,
}
import ../rules/water { puff_count }
import ../storm/cloud { base_height, full_puff }
import ../storm/storm { Storm }
import ../storm/updraft { Updraft }
import ./billows
import ./light { Light }

// `turn` is the cosine and sine of the angle that it has rolled through, and `anvil` runs from 0.0
// to 1.0 as it's drawn out flat.
pub data Billow { at: Vec2, radius: F32, fullness: F32, turn: Vec2, anvil: F32, seed: F32 }

pub fn billows_of(storm: Storm) -> gpu.Buffer<Billow> {
  gpu.Buffer.of(List.filled_by(puff_count, k => {
    // Jumping through the lanes shuffles which puffs are in front, the same way in every frame.
    id = k * 277 % puff_count
    puff = storm.cloud.puffs[id]
    fullness = min(F32(storm.water.droplets[id]) / full_puff, 1.2)
    Billow {
      at: puff.at,
      radius: (0.62 + fract(puff.seed * 37).powi(4) * 1.05) * (0.45 + 0.55 * fullness.sqrt()),
      fullness,
      turn: direction(puff.seed * 90 - puff.lane * puff.progress * 4),
      anvil: smoothstep(9, 11.4, puff.at.y) * smoothstep(0.1, 0.6, (puff.lane + 0.15).abs()),
      seed: puff.seed,
    }
  }))
}

fn Billow.quad(self) -> Quad {
  stretch = vec2(1 + @anvil * 1.1, 1 - @anvil * 0.4) * @radius
  Quad { center: @at, across: @turn * stretch, down: @turn.perpendicular() * stretch }
}

// The part of the sky that the light map covers.
const mapped = Camera2d { top_left: vec2(-20, 15), size: vec2(40, -15) }

// How much sunlight and skylight reach a place, and how thick the cloud is there.
pub data LightMap { sun: F32, sky: F32, thickness: F32 }

pub fn read_map(map: g.Texture, at: Vec2) -> LightMap {
  texel = map.sample((at - mapped.top_left) / mapped.size)
  LightMap { sun: texel.r, sky: texel.g, thickness: texel.b }
}

pub fn render_light_map(edit frame: g.Frame, puffs: gpu.Buffer<Billow>) -> g.Texture {
  thickness = frame.render_to_texture(240, 90, transparent, (edit pass) => {
    pass.camera = mapped
    pass.draw_quads(
      puffs,
      :sum,
      puff => puff.quad(),
      (pixel, puff) => {
        nearness = smoothstep(0.5, 0.1, (pixel.uv - vec2(0.5, 0.5)).length())
        rgba(0, 0, nearness * puff.fullness * 0.16, 0)
      },
    )
  })

  frame.render_to_texture(240, 90, transparent, (edit pass) => {
    pass.camera = mapped
    pass.fill(pixel => {
      at = pixel.position_2d()
      var toward_sun: F32 = 0, overhead: F32 = 0
      for k in 1..=12 {
        reach = F32(k) * (0.14 + F32(k) * 0.03)
        toward_sun += read_map(thickness, at + vec2(-0.97, 0.2) * reach).thickness
        overhead += read_map(thickness, at + vec2(0.25, 0.9) * reach).thickness
      }

      // Light that has been scattered gets much deeper into a cloud than direct light does.
      sun = exp(-toward_sun * 0.55) * 0.96 + exp(-toward_sun * 0.2) * 0.04
      rgb(sun, exp(-overhead * 0.27), read_map(thickness, at).thickness)
    })
  })
}

pub fn draw(
  edit pass: g.RenderPass,
  puffs: gpu.Buffer<Billow>,
  sheet: g.Texture,
  map: g.Texture,
  light: Light,
  updraft: Updraft,
) {
  pass.draw_quads(
    puffs,
    :alpha,
    puff => puff.quad(),
    (pixel, puff) => {
      // The anvil is a smooth veil, so it reads a blurrier copy of the sheet.
      uv = billows.place_on_sheet(puff.seed, pixel.uv)
      texel = pixel.sample_with_bias(sheet, uv, puff.anvil * 2.2)
      if texel.a < 0.01 { return none }
      puff.color_at(pixel.position_2d(), texel, map, light, core_glow(updraft, pixel.position_2d()))
    },
  )
}

const toward_light: Vec2 = vec2(-0.8, 0.6)

fn Billow.color_at(self, at: Vec2, texel: Rgba, map: g.Texture, light: Light, glow: Rgb) -> Rgba {
  facing = (texel.rg() / texel.a).rotate(@turn) * (1 - @anvil * 0.5)
  lit = read_map(map, at.mix(@at, 0.35) + facing * 0.3)
  sunward = saturate(0.45 + facing.dot(toward_light) * 0.75)

  // The sun has set on the foot of the cloud before it leaves the top.
  sun = light.sun * (lit.sun * sunward * mix(0.3, 0.95, smoothstep(1, 9, at.y - light.dusk * 2)))
  sky = (light.zenith * 0.7 + light.horizon * 0.06 + rgb(0.03, 0.03, 0.04))
    * (lit.sky * (0.7 + facing.y * 0.5))
  color = sun + sky + (inner_glow(at.y) + glow) * (0.62 + sunward * 0.42) + light.flash_on(at) * (
    0.15 + saturate(0.4 + facing.dot((light.flash_at - at).normalize_or_zero())).powi(2)
  )

  // The side that's in shadow fades out, so that puffs merge there and show edges only in the
  // light.
  softness = mix(smoothstep(-1.15, 0.1, (at - @at).dot(toward_light) / @radius), 1, lit.sky * 0.8)
  base = smoothstep(-0.25, 0.2, at.y - base_height + facing.y * 0.2)
  color.with_alpha(
    texel.a * softness * base * smoothstep(0, 0.6, @fullness) * (0.92 - @anvil * 0.5)
  )
}

// Deep inside, the cloud is the blue-green that warns of hail, and turns violet where it's coldest.
fn inner_glow(height: F32) -> Rgb {
  rgb(0.025, 0.035, 0.065)
    .mix(rgb(0.016, 0.07, 0.125), smoothstep(2.2, 4.4, height))
    .mix(rgb(0.06, 0.062, 0.16), smoothstep(5.6, 6.4, height))
}

// The core lights the cloud from within, more brightly the harder it blows.
fn core_glow(updraft: Updraft, at: Vec2) -> Rgb {
  nearness = exp(-((at - updraft.core) * vec2(1.1, 0.42)).length_squared())
  rgb(0.13, 0.055, 0.005) * (nearness * (0.6 + updraft.boost()))
}
