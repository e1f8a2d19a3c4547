// Where things are in the window. The style sheet decides that, and the page measures it, so that
// what the GPU draws lines up with the words around it. Sizes are in CSS pixels, with y running
// down.
import shading { Camera2d, Vec2, clamp, vec2 }
import ./bench/bench { tray_size }

pub data Rect { at: Vec2 = Vec2.zero(), size: Vec2 = vec2(960, 600) }

pub fn Rect.center(self) -> Vec2 { @at + @size / 2 }

// The radius of the largest circle that fits inside.
pub fn Rect.radius(self) -> F32 { min(@size.x, @size.y) / 2 }

pub fn Rect.has(self, point: Vec2) -> Bool { @nearest_point(point, 0) == point }

// The nearest point that's at least `margin` inside.
pub fn Rect.nearest_point(self, point: Vec2, margin: F32) -> Vec2 {
  point.max(@at + vec2(margin, margin)).min(@at + @size - vec2(margin, margin))
}

// The stage always shows at least this many kilometers.
const stage_width: F32 = 14
const sky_height: F32 = 13.6
const foreground: F32 = 2

// A place that's brought into view is kept this far inside the stage.
const edge_margin: F32 = 0.6

// The count of the water lies over the foreground, and needs this many pixels to clear the pond.
const least_foreground: F32 = 86

// The stage is the part of the window that the storm is fitted into, and the rest are the parts of
// the bench, and the `words` that no line may strike through. The middle of the stage is `pan`
// kilometers east of the middle of the field.
pub data Layout {
  window: Rect = Rect {},
  stage: Rect = Rect {},
  bench: Rect = Rect {},
  slice: Rect = Rect {},
  chart: Rect = Rect {},
  tray: Rect = Rect {},
  words: List<Rect> = [],
  pan: F32 = 0,
}

pub fn Layout.pixels_per_km(self) -> F32 {
  sky = min(
    @stage.size.y * sky_height / (sky_height + foreground),
    @stage.size.y - least_foreground,
  )
  min(@stage.size.x / stage_width, max(sky, 1) / sky_height)
}

// The place in the storm that a point of the window shows.
pub fn Layout.to_storm(self, point: Vec2) -> Vec2 {
  (point - @origin()) * vec2(1, -1) / @pixels_per_km()
}

pub fn Layout.to_window(self, place: Vec2) -> Vec2 {
  @origin() + place * vec2(1, -1) * @pixels_per_km()
}

fn Layout.origin(self) -> Vec2 {
  @stage.at + vec2(
    @stage.size.x / 2 - @pan * @pixels_per_km(),
    @stage.size.y - max(foreground * @pixels_per_km(), least_foreground),
  )
}

// The least pan that shows all from `west` to `east`, or if that's too wide, the part around
// `focus`.
pub fn Layout.pan_to_show(self, west: F32, east: F32, focus: F32) -> F32 {
  reach = @stage.size.x / @pixels_per_km() / 2 - edge_margin
  clamp(min(max(east - reach, 0), west + reach), focus - reach, focus + reach)
}

// The camera's height is negative, since the storm's y runs up.
pub fn Layout.storm_camera(self) -> Camera2d {
  Camera2d { top_left: @to_storm(Vec2.zero()), size: @window.size * vec2(1, -1) / @pixels_per_km() }
}

pub fn Layout.window_camera(self) -> Camera2d {
  Camera2d { top_left: Vec2.zero(), size: @window.size }
}

// A point of the window as an offset in the cut face, whose radius is 1.0.
pub fn Layout.to_slice(self, point: Vec2) -> Vec2 { (point - @slice.center()) / @slice.radius() }

pub fn Layout.from_slice(self, offset: Vec2) -> Vec2 { @slice.center() + offset * @slice.radius() }

// The part of a tray's slot that holds its stone, above the label.
pub fn Layout.tray_slot(self, slot: Int) -> Rect {
  width = @tray.size.x / F32(tray_size)
  Rect { at: @tray.at + vec2(width * F32(slot), 4), size: vec2(width, @tray.size.y * 0.62) }
}
