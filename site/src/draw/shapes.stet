// Formulas that several shaders share.
import shading { Vec2, noise, saturate, vec2 }

// Noise from 0.0 to 1.0, with finer detail on top.
pub fn rough_noise(at: Vec2) -> F32 {
  noise(at) * 0.58
    + noise(at.rotate(vec2(1.7, 1.3))) * 0.28
    + noise(at.rotate(vec2(1.9, 4.3))) * 0.14
}

// These give the distance to a shape's edge, which is negative inside it.

pub fn disc(at: Vec2, center: Vec2, radius: F32) -> F32 { (at - center).length() - radius }

pub fn box(at: Vec2, center: Vec2, half_size: Vec2) -> F32 {
  outside = (at - center).abs() - half_size
  max(outside.x, outside.y)
}

pub fn stroke(at: Vec2, from: Vec2, to: Vec2, radius: F32) -> F32 {
  along = saturate((at - from).dot(to - from) / max((to - from).length_squared(), 1e-9))
  disc(at, from.mix(to, along), radius)
}
