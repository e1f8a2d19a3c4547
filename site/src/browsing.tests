// Helpers for the tests that open the page with a GPU.
import shading { Vec2, floor, vec2 }
import test_tabs { BrowserTab, TestColor, becomes_true, css, open_blank_tab, wait }
import ./bench/specimen { Specimen }
import ./bench/words
import ./layout { Layout, Rect }
import ./storm/storm { Fallen, Storm }
import ./world { World, run_as_page }

// The GPU is drawn in software, so the window is small and frames are few.
pub const frame = 100ms

// `remembered` is put in the browser's storage first, as the tray.
pub fn open_storm(
  width: Int = 960,
  height: Int = 560,
  remembered: Str? = none,
  has_touch_screen: Bool = false,
) -> BrowserTab {
  tab = open_blank_tab()
  if has_touch_screen { tab.add_touch_screen() }
  if remembered is not none { tab.store(:local, "tray", remembered) }
  tab.add_gpu()
  tab.resize(160, 100)
  tab.set_frame_rate(10)
  tab.visit("/")
  wait(frame * 3)
  tab.set_gpu_drawing(false)
  tab.resize(width, height)
  wait(frame)
  tab
}

// A first visit on a desktop, 0.4 seconds after it opened.
pub fn open_desktop() -> BrowserTab { open_storm(1280, 760) }

// A copy of the page's world, as it is this many frames after the four of open_storm.
pub fn twin_after(frames: u8) -> World {
  var twin = World(1)
  run_as_page(edit twin, frame * (Int(frames) + 4))
  twin
}

// Draws one frame, for the test to look at.
pub fn draw_frame(tab: BrowserTab) {
  tab.set_gpu_drawing(true)
  wait(frame)
  tab.set_gpu_drawing(false)
}

pub fn rect_of(tab: BrowserTab, selector: Str) -> Rect {
  box = tab.bounding_box(css(selector))
  Rect { at: vec2(F32(box.x), F32(box.y)), size: vec2(F32(box.width), F32(box.height)) }
}

pub fn layout_of(tab: BrowserTab) -> Layout {
  Layout {
    stage: rect_of(tab, "#stage"),
    slice: rect_of(tab, "#slice"),
    tray: rect_of(tab, "#tray"),
  }
}

pub fn text_of(tab: BrowserTab, selector: Str) -> Text { tab.texts(css(selector)).join("") }

pub fn summary(tab: BrowserTab) -> Text { text_of(tab, "#bench hgroup p") }

pub fn ring_name(tab: BrowserTab) -> Text { text_of(tab, "#ring h3") }

pub fn tray_widths(tab: BrowserTab) -> List<Text> { tab.texts(css("#tray button")) }

pub fn moment_shown(tab: BrowserTab) -> Int {
  tab.value("Moment of the journey").to_int() else panic("a slider holds a number")
}

pub fn turn_to_moment(tab: BrowserTab, moment: Int) {
  tab.type("Moment of the journey", "{moment}")
}

pub fn water_figures(tab: BrowserTab) -> List<Text> { tab.texts(css("#water dd")) }

pub fn wind_speed(tab: BrowserTab) -> Int {
  text_of(tab, "#hint").words().list()[1].to_int() else panic("the gauge has a number")
}

pub fn point_at(tab: BrowserTab, point: Vec2) {
  tab.point_at(css("main"), F64(point.x), F64(point.y))
}

pub fn click_at(tab: BrowserTab, point: Vec2) {
  point_at(tab, point)
  tab.pointer_down()
  tab.pointer_up()
}

pub fn put_finger(tab: BrowserTab, point: Vec2, finger: Int = 1) {
  tab.finger_down(css("main"), F64(point.x), F64(point.y), finger: finger)
}

pub fn slide_finger(tab: BrowserTab, point: Vec2, finger: Int = 1) {
  tab.finger_move(css("main"), F64(point.x), F64(point.y), finger: finger)
}

pub fn color_of(tab: BrowserTab, point: Vec2) -> TestColor {
  tab.color_at(css("canvas"), F64(point.x), F64(point.y))
}

// The color at a place in the storm, which is in kilometers.
pub fn color_near(tab: BrowserTab, place: Vec2) -> TestColor {
  color_of(tab, layout_of(tab).to_window(place))
}

pub fn brightness(color: TestColor) -> Int { (color.r + color.g + color.b) / 3 }

pub fn is_blue_sky(color: TestColor) -> Bool { color.b > 130 and color.b > color.r + 40 }

pub fn is_ice_blue(color: TestColor) -> Bool { color.b > 170 and color.b > color.r + 50 }

pub fn is_white(color: TestColor) -> Bool { min(color.r, min(color.g, color.b)) > 190 }

pub fn is_amber(color: TestColor) -> Bool { color.r > 190 and color.r > color.b + 50 }

pub fn is_green(color: TestColor) -> Bool { color.g > 220 and color.r < 200 and color.b < 150 }

pub fn press_both(tab: BrowserTab, edit twin: World, place: Vec2) {
  point = twin.layout.to_window(place).map(floor)
  point_at(tab, point)
  tab.pointer_down()
  twin.handle(:press(1, point))
}

// The core's ring is about half a kilometer from it on every side.
pub fn has_core_at(tab: BrowserTab, place: Vec2) -> Bool {
  [vec2(1, 0), vec2(-1, 0), vec2(0, 1), vec2(0, -1)].all(side => {
    [16, 17, 18, 19, 20, 21, 22].any(k => is_amber(color_near(tab, place + side * (F32(k) / 36))))
  })
}

// Holds the core at `hand` until `find` sees a stone on the ground, and then has that one cut.
pub fn grow_and_cut(tab: BrowserTab, hand: Vec2, find: fn(Storm) -> Fallen?) -> Specimen {
  var twin = twin_after(0)
  twin.arrange(layout_of(tab))
  press_both(tab, edit twin, hand)
  var frames = 0
  while find(twin.storm) is none and frames < 600 {
    run_as_page(edit twin, frame)
    frames += 1
  }

  fallen = find(twin.storm) else panic("no such stone fell in a minute")
  specimen = Specimen(fallen.id, twin.storm.water.stone(fallen.id))
  wait(frame * frames)
  tab.pointer_up()
  press_both(tab, edit twin, fallen.at())
  tab.pointer_up()
  expect becomes_true(6s, () => summary(tab) == words.summary(specimen))
  specimen
}
