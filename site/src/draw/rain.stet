// The gloom under the cloud, and the curtain of rain that hangs from its eastern side.
import graphics as g
import shading { Rgb, Vec2, exp, noise, rgb, saturate, smoothstep, vec2 }
import ../storm/cloud { base_height }
import ../storm/storm { Storm }
import ./clouds
import ./light { Light }
import ./shapes { rough_noise }

// `heaviness` is about 1.0 in a typical shower.
pub data Rain { middle: F32, heaviness: F32 }

pub fn Rain.of(storm: Storm) -> Rain {
  Rain { middle: storm.cloud.middle() + 2.6, heaviness: storm.cloud.rainfall / 330_000 }
}

// How much of the sky the cloud hides from the ground here, from 0.0 to 1.0.
pub fn overcast(map: g.Texture, x: F32) -> F32 {
  var sum: F32 = 0
  for k in -2..=2 {
    sum += saturate(clouds.read_map(map, vec2(x + F32(k) * 0.8, 3.2)).thickness * 2.2)
  }

  sum / 5
}

// How hard it's raining at a place, from 0.0 to 1.0. The wind slants it.
pub fn Rain.strength(self, at: Vec2) -> F32 {
  smoothstep(3.8, 1, (at.x + (at.y - base_height) * 0.25 - @middle).abs()) * saturate(@heaviness)
}

// What becomes of the color `behind`, at a place that may be under the cloud or behind it.
pub fn Rain.veil(self, behind: Rgb, light: Light, map: g.Texture, at: Vec2) -> Rgb {
  if at.y > base_height + 1 { return far_side(behind, light, map, at) }
  shadow = overcast(map, at.x) * smoothstep(base_height + 1, base_height + 0.4, at.y)
  gloom = (slate(light) * 2.2).mix(behind, exp(-shadow * shadow * smoothstep(-1.6, 2, at.y) * 3))
  underside(@curtain(gloom, light, at), light, shadow, at)
}

fn slate(light: Light) -> Rgb { rgb(0.022, 0.03, 0.055) + light.horizon * 0.012 }

// The far side of the cloud fills any gap between the puffs.
fn far_side(behind: Rgb, light: Light, map: g.Texture, at: Vec2) -> Rgb {
  west = clouds.read_map(map, at - vec2(0.7, 0)).thickness
  east = clouds.read_map(map, at + vec2(0.7, 0)).thickness
  behind.mix(slate(light) * 3.5, smoothstep(0.12, 0.25, min(west, east)))
}

fn Rain.curtain(self, behind: Rgb, light: Light, at: Vec2) -> Rgb {
  slanted = at.x + at.y * 0.25
  shafts = rough_noise(vec2(slanted * 1.7, at.y * 0.15 + light.time * 0.12))
  drops = noise(vec2(slanted * 24, at.y * 1.8 + light.time * 5))
  color = slate(light) * 1.6 + (light.zenith * 0.3 + light.horizon * 0.09) * (drops * shafts * 2)
  cover = @strength(at) * saturate(0.15 + shafts * 0.95 + drops * 0.16)
  behind.mix(color, cover * smoothstep(base_height + 1, base_height, at.y))
}

// The cloud's ragged underside stretches away toward the horizon.
fn underside(behind: Rgb, light: Light, shadow: F32, at: Vec2) -> Rgb {
  rags = rough_noise(vec2(at.x * 0.7 - light.time * 0.05, at.y * 3.5))
  cover = smoothstep(-0.1, 0.2, at.y - base_height - 0.5 + shadow * 1.05 + (rags - 0.5) * 0.55)
  color = slate(light) * (0.7 + rags * 0.9) + light.sun * (smoothstep(0.5, 0.9, rags) * 0.04)
  behind.mix(color, cover * smoothstep(0.25, 0.6, shadow))
}
