// The evening light, which colors everything in the picture. The sun sinks and climbs again, so
// the storm goes from gold through rose to dusk and back.
import math { tau }
import shading { Rgb, Vec2, cos, exp, rgb, smoothstep, vec2 }

const evening_seconds: F32 = 420

// The two kinds of ice have these colors wherever they're traced.
pub const white_ice: Rgb = rgb(1, 0.9, 0.8)
pub const clear_ice: Rgb = rgb(0.05, 0.72, 0.9)

// This borders the ring that's being read, and its stretch of the path. What leads up to reading
// has it too: the arrowhead over a stone that's asked for, and the blade.
pub const reading_amber: Rgb = rgb(1, 0.68, 0.07)

// This is for the viewfinder round the followed stone. The style sheet has it for the tray's mark.
pub const followed_green: Rgb = rgb(0.38, 1, 0.15)

// This is for the stretches where a stone gathered nothing.
pub const no_ice: Rgb = rgb(0.3, 0.3, 0.38)

// `dusk` and the lightning's `flash` run from 0.0 to 1.0, and `pixel` is a pixel's size in
// kilometers.
pub data Light {
  time: F32,
  pixel: F32,
  dusk: F32,
  sun: Rgb,
  zenith: Rgb,
  horizon: Rgb,
  flash: F32,
  flash_at: Vec2,
}

pub fn Light.new(time: F32, pixel: F32, flash: F32 = 0, flash_at: Vec2 = Vec2.zero()) -> Light {
  dusk = 0.5 - 0.5 * cos((time - 28) / evening_seconds * tau)
  Light {
    time,
    pixel,
    flash,
    flash_at,
    dusk,
    sun: through(rgb(2, 1.25, 0.62), rgb(1.7, 0.58, 0.36), rgb(0.42, 0.24, 0.42), dusk),
    zenith: through(rgb(0.03, 0.11, 0.3), rgb(0.025, 0.05, 0.19), rgb(0.006, 0.013, 0.06), dusk),
    horizon: through(rgb(1.25, 0.72, 0.3), rgb(1.15, 0.36, 0.16), rgb(0.34, 0.1, 0.13), dusk),
  }
}

fn through(gold: Rgb, rose: Rgb, twilight: Rgb, dusk: F32) -> Rgb {
  gold.mix(rose, smoothstep(0, 0.6, dusk)).mix(twilight, smoothstep(0.55, 1, dusk))
}

pub fn Light.sun_at(self) -> Vec2 { vec2(-8.3, 1.35 - @dusk * 2.4) }

// The light that the latest bolt casts on a place.
pub fn Light.flash_on(self, at: Vec2) -> Rgb {
  rgb(0.75, 0.7, 1.25) * (@flash * exp(-((at - @flash_at) * vec2(0.85, 0.5)).length()))
}

// How much of a pixel a shape covers, if its edge is this many kilometers away. Inside is negative.
pub fn Light.cover(self, distance: F32) -> F32 { smoothstep(@pixel, -@pixel, distance) }
