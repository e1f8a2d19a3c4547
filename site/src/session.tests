import test_tabs { BrowserTab, TestColor, becomes_true, css, role, wait }
import ./bench/saved_tray { tray_of, tray_with_light_mark }
import ./browsing {
  color_of, draw_frame, frame, moment_shown, open_storm, rect_of, ring_name, summary, tray_widths,
  turn_to_moment, water_figures,
}

with test_tabs

const usual_five: List<Text> = ["2.6 cm", "3.4 cm", "5.9 cm", "6.5 cm", "6.7 cm"]

fn reload(tab: BrowserTab) {
  tab.reload()
  tab.set_gpu_drawing(false)
  wait(frame * 4)
}

// Each has its stone's number and its width, and says if it's the marked one.
fn labels(tab: BrowserTab) -> List<Text> {
  List.filled_by(5, k => tab.name_of(css("#tray button:nth-of-type({k + 1})")))
}

fn remembered_masses(tab: BrowserTab) -> List<Size> {
  text = tab.stored(:local, "tray") else return []
  json.decode<SavedTray>(text).stones.map(saved => saved.stone.mass)
}

fn wait_for_a_find(tab: BrowserTab) {
  before = labels(tab)
  expect becomes_true(30s, () => labels(tab) != before)
}

test "the tray that she has gathered after 67 seconds is there after a reload, and after another" {
  set_time_limit(10m)
  tab = open_storm(400, 300)
  expect tray_widths(tab) == usual_five and tab.count(css("#tray svg")) == 0
  expect summary(tab).contains("142.749 g") and tab.stored_keys(:local).is_empty()

  wait(67s)
  before = labels(tab)
  for _ in 0..2 {
    reload(tab)
    expect remembered_masses(tab) == [127_305, 142_749, 160_979, 157_276, 249_805]
    expect labels(tab) == before and summary(tab) == "8.1 cm · 249.805 g · 4 trips up · 79 min"
    expect ring_name(tab).starts_with("Ring 1 of 5") and tab.count(css(".toast")) == 0
  }
}

// A grid of colors from each of the cut face, the chart and the tray, with one moment being read.
fn picture_of_bench(tab: BrowserTab) -> List<TestColor> {
  tab.press("p")
  turn_to_moment(tab, 300)
  wait(3s)
  draw_frame(tab)
  ["#slice", "#chart", "#tray"].flat_map(selector => {
    box = rect_of(tab, selector)
    List.filled_by(144, k => color_of(tab, box.at + box.size * vec2(F32(k % 12), F32(k / 12)) / 12))
  })
}

test "stones that come back are drawn just as they were" {
  set_time_limit(10m)
  tab = open_storm(400, 700)
  before = picture_of_bench(tab)
  tab.store(:local, "tray", json.encode(SavedTray.of(World(1).bench)))
  reload(tab)
  expect moment_shown(tab) < 20
  expect before.any(color => color.r > 190) and picture_of_bench(tab) == before
}

test "a reload keeps the mark, but not the followed stone, the held ring or the pause" {
  set_time_limit(5m)
  tab = open_storm(400, 700, remembered: json.encode(tray_with_light_mark()))
  tab.press("f")
  tab.click("Read stone 44, 8.1 cm")
  tab.press("]")
  tab.press("p")
  wait(frame)
  expect summary(tab).contains("250.000 g") and tab.is_visible("Resume")
  expect tab.attribute("Follow", "aria-pressed") == "true"

  reload(tab)
  expect labels(tab) == [
    "Read stone 20, 8.6 cm",
    "Read stone 71, 2.2 cm, which you followed",
    "Read stone 44, 8.1 cm",
    "Read stone 2, 7.5 cm",
    "Read stone 99, 6.8 cm",
  ]
  expect summary(tab).contains("150.000 g") and tab.attribute("Follow", "aria-pressed") == "false"

  (moment, figures) = (moment_shown(tab), water_figures(tab))
  wait(1s)
  expect moment_shown(tab) != moment and water_figures(tab) != figures
}

// Her finds in the first 40 seconds include one of 160.979 g, and none that's heavier.
test "a later stone is only a record if it beats those that came back" {
  set_time_limit(10m)
  grams = each(160, 161)
  tab = open_storm(400, 300, remembered: json.encode(tray_of([(1, grams)])))
  expect tab.count(css(".toast")) == 0
  expect becomes_true(40s, () => remembered_masses(tab).has(160_979))
  expect tab.count(css(".toast"), showing: "A record stone: 7.0 cm") == 161 - grams
}

test "if what's remembered can't be read, the page opens as on a first visit, and leaves it there" {
  set_time_limit(10m)
  good = json.encode(tray_of([(1, 5)]))
  huge = `{"ice":"clear","mass":72057594037927936,"from":0,"to":1},`
  text = each(
    "hail",
    good[..good.size / 2],
    good.replace(`"layers":[`, `"layers":[` + huge.repeat(200)),
    json.encode(tray_of([(1, 70_000_000_000_000), (2, 70_000_000_000_000)])),
    json.encode(tray_of([(1, 9_000_000_000_000), (2, 9_000_000_000_000)])),
  )
  tab = open_storm(400, 300, remembered: text)
  expect tray_widths(tab) == usual_five and summary(tab).contains("142.749 g")
  expect tab.stored(:local, "tray") == text
}

test "while storage is full her finds can still be read, and a later change is remembered" {
  set_time_limit(10m)
  tab = open_storm(400, 300)
  tab.set_storage_full(true)
  wait_for_a_find(tab)
  tab.press("]")
  wait(frame)
  expect summary(tab).starts_with(tray_widths(tab)[4]) and not summary(tab).contains("142.749 g")
  expect ring_name(tab).starts_with("Ring 2 of")
  expect remembered_masses(tab).is_empty() and tab.texts(role(:alert)).all(text => text == "")

  tab.set_storage_full(false)
  wait_for_a_find(tab)
  expect remembered_masses(tab).map(words.width) == tray_widths(tab)
}

test "two tabs each go on with their own tray, and the one that changed last is remembered" {
  set_time_limit(10m)
  first = open_storm(400, 300)
  first.press("p")
  second = open_storm(400, 300)
  wait_for_a_find(second)
  second.press("p")
  expect tray_widths(first) == usual_five

  third = open_storm(400, 300)
  expect labels(third) == labels(second)

  // The third is running too, but she's resting there.
  first.press("c")
  wait_for_a_find(first)
  expect labels(third) == labels(second) and labels(first) != labels(second)

  reload(third)
  expect labels(third) == labels(first)
}
