// Formulas that several shaders share.
import shading { Vec2, noise, vec2 }

// Noise from 0.0 to 1.0, with finer detail on top.
pub fn rough_noise(at: Vec2) -> F32 {
  noise(at) * 0.58
    + noise(at.rotate(vec2(1.7, 1.3))) * 0.28
    + noise(at.rotate(vec2(1.9, 4.3))) * 0.14
}
