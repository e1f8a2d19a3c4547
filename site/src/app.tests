import shading { vec2 }
import test_tabs { BrowserTab, TestColor, css, open_blank_tab, open_tab, role, wait }
import ./layout { Layout }
import ./world { World }

with test_tabs

// The GPU is drawn in software, so the window is small and frames are few.
const screen = Layout(vec2(800, 480))
const frame = 100ms

fn open_storm() -> BrowserTab {
  tab = open_blank_tab()
  tab.add_gpu()
  tab.resize(160, 100)
  tab.set_frame_rate(10)
  tab.visit("/")
  wait(frame * 3)
  tab.set_gpu_drawing(false)
  tab.resize(800, 480)
  wait(frame)
  tab
}

// Draws one frame, for the test to look at.
fn draw_frame(tab: BrowserTab) {
  tab.set_gpu_drawing(true)
  wait(frame)
  tab.set_gpu_drawing(false)
}

fn color_of(tab: BrowserTab, point: Vec2) -> TestColor {
  tab.color_at(css("canvas"), F64(point.x), F64(point.y))
}

// The color at a place in the storm, which is in kilometers.
fn color_in_storm(tab: BrowserTab, x: F32, y: F32) -> TestColor {
  color_of(tab, screen.to_window(vec2(x, y)))
}

fn brightness(color: TestColor) -> Int { (color.r + color.g + color.b) / 3 }

fn point_at(tab: BrowserTab, point: Vec2) {
  tab.point_at(css("canvas"), F64(point.x), F64(point.y))
}

// A copy of the page's world, as it is this many frames after the four of open_storm.
fn twin_after(frames: u8) -> World {
  var twin = World(1)
  for _ in 0..(Int(frames) + 4) * 6 { twin.step(1.0 / 60.0) }
  twin
}

fn color_near(tab: BrowserTab, place: Vec2) -> TestColor { color_in_storm(tab, place.x, place.y) }

fn is_ice_blue(color: TestColor) -> Bool { color.b > 170 and color.b > color.r + 50 }

fn is_white(color: TestColor) -> Bool { min(color.r, min(color.g, color.b)) > 190 }

fn is_amber(color: TestColor) -> Bool { color.r > 190 and color.r > color.b + 50 }

fn is_blue_sky(color: TestColor) -> Bool { color.b > 130 and color.b > color.r + 40 }

test "the cloud stands in a blue sky, and its tower follows a drag" {
  set_time_limit(3m)
  tab = open_storm()
  draw_frame(tab)
  expect is_blue_sky(color_in_storm(tab, 7, 7.5))
  (top, base) = (color_in_storm(tab, -0.5, 12.2), color_in_storm(tab, 1, 2.7))
  expect top.r > 150 and brightness(base) < 80

  point_at(tab, screen.to_window(vec2(0, 6)))
  tab.pointer_down()
  point_at(tab, screen.to_window(vec2(5, 6)))
  wait(5s)
  draw_frame(tab)
  expect not is_blue_sky(color_in_storm(tab, 7, 7.5))
  expect is_blue_sky(color_in_storm(tab, -3, 7.5))
}

test "a browser with no GPU is told so" {
  tab = open_tab("/")
  wait(1s)
  expect tab.texts(role(:alert)) == ["This page needs a browser with WebGPU."]
}

test "fields, a farm and a pond lie under the cloud, and it's gloomy there" {
  set_time_limit(3m)
  tab = open_storm()
  draw_frame(tab)
  (field, pond) = (color_in_storm(tab, -7, -0.8), color_in_storm(tab, 2.6, -1.05))
  expect field.g > field.b + 20 and pond.b > pond.g + 10
  expect brightness(color_in_storm(tab, -4.75, 0.55)) < 40
  expect brightness(color_in_storm(tab, 3.5, 1.1)) < brightness(color_in_storm(tab, 11, 1.1)) - 40
}

test "hail is white high up and blue lower down, and circles an amber core" {
  set_time_limit(3m)
  tab = open_storm()
  draw_frame(tab)
  storm = twin_after(1).storm
  large = storm.hail.aloft.filter(flier => storm.water.stone(flier.id).mass > 3000)
  (high, low) = (large.filter(one => one.at.y > 6.3), large.filter(one => 3 < one.at.y < 5.7))
  expect high.size >= 2 and high.all(flier => is_white(color_near(tab, flier.at)))
  expect low.size >= 2 and low.all(flier => color_near(tab, flier.at).b > 200)
  expect low.count(flier => is_ice_blue(color_near(tab, flier.at))) > low.size / 2

  lying = storm.fallen.filter(stone => 2 < stone.age < stone.lifetime - 3)
  expect lying.size >= 2 and lying.all(stone => brightness(color_near(tab, stone.at())) > 130)
  expect [12, 13, 14, 15, 16].any(k => {
    is_amber(color_near(tab, storm.updraft.core + vec2(F32(k) / 31, 0)))
  })
}

test "the watcher stands in the field, in a yellow coat under a red umbrella" {
  set_time_limit(3m)
  tab = open_storm()
  draw_frame(tab)
  feet = twin_after(1).watcher.pose.at
  (coat, umbrella) =
    (color_near(tab, feet + vec2(-0.08, 0.5)), color_near(tab, feet + vec2(0, 1.33)))
  expect coat.r > 170 and coat.g > 120 and coat.b < 80
  expect umbrella.r > 150 and umbrella.g < 80
}
