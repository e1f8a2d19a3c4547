// The open sky behind the storm.
import shading { Rgb, Vec2, exp, floor, noise, random, rgb, smoothstep, vec2 }
import ./light { Light }
import ./shapes { rough_noise }

// The sky with nothing in it, which is also the color of haze.
pub fn haze(light: Light, at: Vec2) -> Rgb {
  height = max(at.y, 0)
  from_sun = (at - light.sun_at()) * vec2(0.55, 1)
  westward = smoothstep(14, -12, at.x)
  low = (light.horizon * rgb(0.2, 0.26, 0.6) + light.zenith * 0.6).mix(light.horizon, westward)
  middle = light.zenith * 1.7 + light.horizon * rgb(0.07, 0.14, 0.25) * westward
  light.zenith.mix(middle, exp(-height * 0.13)).mix(low, exp(-height * 0.42))
    + light.sun * (exp(-from_sun.length() * 0.75) * 0.55)
}

pub fn color_at(light: Light, at: Vec2) -> Rgb {
  disc = smoothstep(0.36, 0.3, (at - light.sun_at()).length())
  clear = haze(light, at) + light.sun * (disc * 4) + rgb(0.7, 0.8, 1) * stars(light, at)

  // Long thin clouds lie far away, and catch the sun from below.
  drifted = vec2(at.x * 0.13 - light.time * 0.004, at.y * 1.15 + at.x * 0.04)
  streak = smoothstep(0.52, 0.85, rough_noise(drifted)) * smoothstep(9, 2, at.y)
  lit = light.sun * (0.1 + exp(-(at - light.sun_at()).length() * 0.16) * 0.6) + light.zenith
  clear.mix(lit, streak * 0.6)
}

// Each square of a grid has one star, and most of those are too faint to see.
fn stars(light: Light, at: Vec2) -> F32 {
  cell = (at * 2).map(floor)
  seed = (cell.x * 3 + cell.y * 1201).to_int_clamped(-1_000_000, 1_000_000)
  star = (cell + vec2(random(seed), random(seed + 1)) * 0.8 + vec2(0.1, 0.1)) / 2
  twinkle = 0.5 + noise(vec2(light.time * 2, cell.x * 7 + cell.y))
  smoothstep(light.pixel * 1.4, 0, (at - star).length()) * random(seed + 2).powi(9) * twinkle
    * smoothstep(0.3, 0.9, light.dusk) * smoothstep(3, 10, at.y)
}
