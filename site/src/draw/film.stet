// Turns the scene's light into the colors on the screen.
import graphics as g
import shading { Rgb, Vec2, black, exp, random, smoothstep, transparent, vec2 }

const glow_rows = 150

// A blurred copy of the scene's highlights.
pub fn render_glow(edit frame: g.Frame, scene: g.Texture) -> g.Texture {
  columns = (glow_rows * frame.width / frame.height).clamp(1, 1024)
  texel = vec2(1 / F32(columns), 1 / F32(glow_rows))
  highlights = frame.render_to_texture(
    columns,
    glow_rows,
    transparent,
    (edit pass) => pass.fill(pixel => {
      // Several samples keep a thin bright line from flickering as it crosses the coarser pixels.
      var sum = black
      for k in 0..9 {
        color = scene.sample(pixel.uv + vec2(F32(k % 3 - 1), F32(k / 3 - 1)) * texel / 3).rgb()
        sum += color * smoothstep(1.8, 6, color.r + color.g + color.b)
      }

      sum / 9
    }),
  )

  across = frame.render_to_texture(columns, glow_rows, transparent, (edit pass) => {
    pass.fill(pixel => blur(highlights, pixel.uv, vec2(texel.x, 0)))
  })

  frame.render_to_texture(columns, glow_rows, transparent, (edit pass) => {
    pass.fill(pixel => blur(across, pixel.uv, vec2(0, texel.y)))
  })
}

fn blur(picture: g.Texture, uv: Vec2, step: Vec2) -> Rgb {
  var sum = black
  for k in -6..=6 {
    sum += picture.sample(uv + step * (F32(k) * 1.4)).rgb() * exp(-F32(k).abs() * 0.55)
  }

  sum / 3.6
}

// Lets bright colors fade gently to white, darkens the corners, and adds a grain that hides
// banding.
pub fn develop(scene: g.Texture, glow: g.Texture, pixel: g.Fragment) -> Rgb {
  color = scene.sample(pixel.uv).rgb() + glow.sample(pixel.uv).rgb() * 0.45
  vignette = 1.35 - (pixel.uv - vec2(0.45, 0.45)).length_squared() * 0.7
  grain = 0.985 + random(pixel.column() +% pixel.row() *% 4099) * 0.03
  (color * (vignette * grain)).map(amount => max(1 - exp(-amount * 1.35), 0).pow(1.45))
}
