import shading { vec2 }
import test_tabs { BrowserTab, TestColor, css, open_blank_tab, open_tab, role, wait }
import ./layout { Layout }

with test_tabs

// The GPU is drawn in software, so the window is small and frames are few.
const screen = Layout(vec2(800, 480))
const frame = 100ms

fn open_storm() -> BrowserTab {
  tab = open_blank_tab()
  tab.add_gpu()
  tab.resize(160, 100)
  tab.set_frame_rate(10)
  tab.visit("/")
  wait(frame * 3)
  tab.set_gpu_drawing(false)
  tab.resize(800, 480)
  wait(frame)
  tab
}

// Draws one frame, for the test to look at.
fn draw_frame(tab: BrowserTab) {
  tab.set_gpu_drawing(true)
  wait(frame)
  tab.set_gpu_drawing(false)
}

fn color_of(tab: BrowserTab, point: Vec2) -> TestColor {
  tab.color_at(css("canvas"), F64(point.x), F64(point.y))
}

// The color at a place in the storm, which is in kilometers.
fn color_in_storm(tab: BrowserTab, x: F32, y: F32) -> TestColor {
  color_of(tab, screen.to_window(vec2(x, y)))
}

fn brightness(color: TestColor) -> Int { (color.r + color.g + color.b) / 3 }

fn point_at(tab: BrowserTab, point: Vec2) {
  tab.point_at(css("canvas"), F64(point.x), F64(point.y))
}

fn is_blue_sky(color: TestColor) -> Bool { color.b > 130 and color.b > color.r + 40 }

test "the cloud stands in a blue sky, and its tower follows a drag" {
  set_time_limit(3m)
  tab = open_storm()
  draw_frame(tab)
  expect is_blue_sky(color_in_storm(tab, 7, 7.5))
  (top, base) = (color_in_storm(tab, -0.5, 12.2), color_in_storm(tab, 1, 2.7))
  expect top.r > 150 and brightness(base) < 80

  point_at(tab, screen.to_window(vec2(0, 6)))
  tab.pointer_down()
  point_at(tab, screen.to_window(vec2(5, 6)))
  wait(5s)
  draw_frame(tab)
  expect not is_blue_sky(color_in_storm(tab, 7, 7.5))
  expect is_blue_sky(color_in_storm(tab, -3, 7.5))
}

test "a browser with no GPU is told so" {
  tab = open_tab("/")
  wait(1s)
  expect tab.texts(role(:alert)) == ["This page needs a browser with WebGPU."]
}
