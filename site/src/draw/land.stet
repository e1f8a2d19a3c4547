// The farmland under the storm. It's nearer than the cloud, and isn't drawn to the same scale.
import graphics as g
import shading {
  Rgb, Vec2, direction, exp, floor, fract, mix, noise, rgb, saturate, sin, smoothstep, vec2,
}
import ../rules/water
import ../storm/storm { Storm }
import ./light { Light }
import ./rain { Rain }
import ./shapes { box, rough_noise, stroke }
import ./sky

const horizon: F32 = 0.32
const pond_center: Vec2 = vec2(2.6, -1.05)

// `pond` is the share of all the water that's lying as fallen rain.
pub data Land { light: Light, rain: Rain, pond: F32 }

pub fn Land.of(storm: Storm, light: Light) -> Land {
  Land { light, rain: Rain.of(storm), pond: F32(storm.water.rain) / F32(water.total) }
}

// The hills, in front of the color `behind`.
pub fn Land.skyline(self, behind: Rgb, at: Vec2) -> Rgb {
  if at.y > 1.4 { return behind }
  haze = sky.haze(@light, vec2(at.x, 1.5))
  far = at.y - horizon - rough_noise(vec2(at.x * 0.22, 3)) * 0.62
  near = at.y - horizon + 0.1 - rough_noise(vec2(at.x * 0.35, 11)) * 0.4
  behind
    .mix(haze * rgb(0.36, 0.34, 0.42), @light.cover(far))
    .mix(haze * rgb(0.14, 0.16, 0.22), @light.cover(near))
}

// Everything that's in front of the rain.
pub fn Land.foreground(self, behind: Rgb, map: g.Texture, at: Vec2) -> Rgb {
  if at.y > 1.4 { return behind }
  silhouette = @light.zenith * 0.1 + @light.horizon * 0.012
  ground = @with_pond(@fields(map, at), at)
  behind
    .mix(ground, @light.cover(at.y - horizon))
    .mix(silhouette, @light.cover(min(trees(at), min(farm(at), @wind_pump(at)))))
    .mix(rgb(3, 1.5, 0.4), @light.cover(windows(at)) * (0.25 + @light.dusk))
    .mix(silhouette * 0.6, @light.cover(@tall_grass(at)))
}

// A patchwork of wheat and pasture, which shrinks into the distance.
fn Land.fields(self, map: g.Texture, at: Vec2) -> Rgb {
  distance = 1 / (max(horizon - at.y, 0) + 0.28)
  on_plain = vec2(at.x * distance * 0.22, distance * 2.6 + noise(vec2(at.x * 0.2, 5)) * 0.35)
  crop = noise(on_plain.map(along => floor(along) + smoothstep(0.88, 1, fract(along))))
  furrows = sin(on_plain.x * 60) * smoothstep(1.2, 0.5, distance) * 0.07
  gusts = rough_noise(vec2(at.x * 0.8 - @light.time * 0.5, at.y * 7))
  color = rgb(0.075, 0.125, 0.065).mix(rgb(0.24, 0.19, 0.08), crop) * (0.7 + gusts * 0.6 + furrows)

  sunlit = 1 - rain.overcast(map, at.x - 1.5 + at.y * 1.2) * 0.88
  sun = @light.sun * (sunlit * smoothstep(16, -10, at.x) * mix(0.6, 0.25, @light.dusk))
  lit = color * (sun + @light.zenith * 1.1 + rgb(0.12, 0.14, 0.16))
  lit.mix(sky.haze(@light, vec2(at.x, 1)) * (0.1 + sunlit * 0.15), smoothstep(1, 4, distance) * 0.6)
}

// The pond's area is in proportion to the fallen rain.
fn Land.with_pond(self, ground: Rgb, at: Vec2) -> Rgb {
  offset = (at - pond_center) * vec2(1, 7.5)
  shore = offset.length() * (0.8 + noise(offset * 0.45) * 0.4) - @pond.sqrt() * 4.6
  if shore > 0.5 { return ground }

  ripples = noise(vec2(at.x * 3 + @light.time * 0.4, at.y * 42 - @light.time))
  mirrored = sky.haze(@light, vec2(at.x - 7, 0.6 - at.y * 2.6 + ripples * 1.6))
  splashes = splash(@light.time, offset * vec2(2, 1.1)) * (0.25 + @rain.strength(vec2(at.x, 0)))
  mud = ground * (1 - smoothstep(0.5, 0, shore) * 0.6)
  mud.mix(
    (mirrored + rgb(0.03, 0.08, 0.2)) * (0.42 + splashes * 0.6),
    smoothstep(0.06, -0.06, shore),
  )
}

// Rings spread in the squares of a grid, now in one and now in another.
fn splash(time: F32, at: Vec2) -> F32 {
  staggered = vec2(at.x + floor(at.y) * 0.37, at.y)
  square = staggered.map(floor)
  age = min(fract(time * 0.25 + noise(square * 7.3) * 9) * 4, 1)
  exp(-(((staggered - square - vec2(0.5, 0.5)).length() - age * 0.45) * 14).powi(2)) * (1 - age)
}

// The rest are distances to silhouettes.

fn trees(at: Vec2) -> F32 {
  grove = smoothstep(0.55, 0.8, noise(vec2(at.x * 0.6, 21)))
  crown = grove * (0.1 + noise(vec2(at.x * 5, 2)) * 0.24) + (noise(at * 19) - 0.5) * 0.07
  max(at.y - horizon - crown, horizon - 0.03 - at.y)
}

const house: Vec2 = vec2(-5.7, 0.2)

fn farm(at: Vec2) -> F32 {
  (home, barn) = (at - house, at - house - vec2(0.95, 0))
  cottage = max(box(home, vec2(0, 0.3), vec2(0.32, 0.3)), home.y + home.x.abs() * 0.7 - 0.55)
  chimney = box(home, vec2(0.16, 0.45), vec2(0.035, 0.12))
  roof = max(barn.y + barn.x.abs() * 0.4 - 0.66, barn.y * 0.6 + barn.x.abs() - 0.57)
  min(min(cottage, chimney), max(box(barn, vec2(0, 0.35), vec2(0.38, 0.35)), roof))
}

fn windows(at: Vec2) -> F32 {
  box(vec2((at.x - house.x).abs(), at.y - house.y), vec2(0.14, 0.18), vec2(0.04, 0.05))
}

fn Land.wind_pump(self, at: Vec2) -> F32 {
  from_hub = at - house - vec2(-0.9, 0.92)
  legs = stroke(vec2(from_hub.x.abs(), from_hub.y), Vec2.zero(), vec2(0.13, -0.92), 0.01)
  var sails: F32 = 1
  for k in 0..4 {
    tip = direction(@light.time * 1.6 + F32(k) * 0.785) * 0.2
    sails = min(sails, stroke(from_hub, -tip, tip, from_hub.length() * 0.12))
  }

  min(legs, sails)
}

fn Land.tall_grass(self, at: Vec2) -> F32 {
  height = at.y + 2.05
  bent = at.x - height * height * (noise(vec2(at.x * 0.5 - @light.time * 0.9, 0)) * 0.9 - 0.2)
  (height - noise(vec2(bent * 21, 1)).powi(2) * 0.4 - noise(vec2(at.x * 0.7, 4)) * 0.22) * 0.4
}
