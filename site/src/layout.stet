// Where things go in the window. Sizes here are in CSS pixels, with y running down.
import shading { Camera2d, Vec2, vec2 }

pub data Rect { at: Vec2, size: Vec2 }

// The stage always shows at least this many kilometers, including a strip of foreground.
const stage_width: F32 = 15
const stage_height: F32 = 15.6
const foreground: F32 = 2

// The stage is the part of the window that the storm is fitted into.
pub data Layout { window: Vec2, stage: Rect }

pub fn Layout.new(window: Vec2) -> Layout {
  Layout { window, stage: Rect { at: Vec2.zero(), size: window } }
}

pub fn Layout.pixels_per_km(self) -> F32 {
  min(@stage.size.x / stage_width, @stage.size.y / stage_height)
}

// The place in the storm that a point of the window shows.
pub fn Layout.to_storm(self, point: Vec2) -> Vec2 {
  (point - @origin()) * vec2(1, -1) / @pixels_per_km()
}

pub fn Layout.to_window(self, place: Vec2) -> Vec2 {
  @origin() + place * vec2(1, -1) * @pixels_per_km()
}

fn Layout.origin(self) -> Vec2 {
  @stage.at + vec2(@stage.size.x / 2, @stage.size.y - foreground * @pixels_per_km())
}

// The camera's height is negative, since the storm's y runs up.
pub fn Layout.storm_camera(self) -> Camera2d {
  Camera2d { top_left: @to_storm(Vec2.zero()), size: @window * vec2(1, -1) / @pixels_per_km() }
}
