// Lines that are made of short straight pieces, for trails, paths and pointers.
import gpu
import graphics as g
import shading { Quad, Rgba, Vec2, smoothstep }

// A piece can `overlap` its neighbors, which closes the cracks on the outside of a bend.
pub data Ribbon { from: Vec2, to: Vec2, half_width: F32, color: Rgba, overlap: F32 = 0 }

// `pixel_size` is in the camera's units.
pub fn draw(edit pass: g.RenderPass, ribbons: [Ribbon], pixel_size: F32) {
  pass.draw_quads(
    gpu.Buffer.of(ribbons),
    :alpha,
    ribbon => {
      along = (ribbon.to - ribbon.from) / 2
      forward = along.normalize_or_zero()
      Quad {
        center: ribbon.from + along,
        across: along + forward * ribbon.overlap,
        down: forward.perpendicular() * (ribbon.half_width + pixel_size),
      }
    },
    (pixel, ribbon) => {
      outside = (pixel.uv.y * 2 - 1).abs() * (ribbon.half_width + pixel_size) - ribbon.half_width
      cover = smoothstep(pixel_size, -pixel_size, outside)
      ribbon.color.rgb().with_alpha(ribbon.color.a * cover)
    },
  )
}
