// Keeping the tray from one visit to the next: first in the world alone, and then in the browser.
import json
import shading { vec2 }
import test_tabs { BrowserTab, TestColor, becomes_true, css, role, wait }
import ./bench/saved_tray { SavedTray, tray_of, tray_with_light_mark }
import ./bench/words
import ./browsing {
  color_of, draw_frame, frame, moment_shown, open_storm, rect_of, ring_name, summary, tray_widths,
  turn_to_moment, water_figures,
}
import ./rules/water { StoneId }
import ./world {
  Input, World, expect_all_ice_has_a_place, is_aloft, let_her_find, masses_of, run_as_page, run_for,
  run_until, send_her_for, world_with_only,
}

fn reloaded(world: World) -> World {
  World(1, saved: json.try_decode<SavedTray>(json.encode(SavedTray.of(world.bench))))
}

fn marked_slot(world: World) -> Size? {
  world.bench.tray.find_where(kept => kept.id == world.bench.marked)
}

test "a first visit has the usual five stones, with none marked and the last open" {
  world = World(1)
  expect masses_of(world) == [8107, 18_667, 97_462, 127_305, 142_749]
  expect world.bench.marked is none and world.bench.open_slot() == 4
}

test "the tray that she has gathered after 67 seconds comes back, and comes back again" {
  var world = World(1)
  run_as_page(edit world, 67s)
  before = copy world.bench.tray[4]
  for _ in 0..3 {
    expect masses_of(world) == [127_305, 142_749, 160_979, 157_276, 249_805]
    open = world.bench.specimen() else panic("a stone is open")
    expect words.summary(open) == "8.1 cm · 249.805 g · 4 trips up · 79 min"
    expect open.stone.layers.size == 5 and open.outline() == before.outline()
    for ring in 0..5 {
      expect words.ring_story(open, ring) == words.ring_story(before, ring)
      expect open.stretch(ring) == before.stretch(ring)
    }

    expect_all_ice_has_a_place(world)
    world = reloaded(world)
  }
}

test "a saved tray leaves the storm as it opens on a first visit, apart from its fallen rain" {
  var first = World(1), later = World(1, saved: tray_with_light_mark())
  expect later.storm.fallen == first.storm.fallen and later.watcher == first.watcher
  expect later.storm.water.rain == first.storm.water.rain + masses_of(first).sum() - 905_000
  for _ in 0..3 {
    expect later.storm.cloud == first.storm.cloud and later.storm.hail == first.storm.hail
    expect later.storm.water.droplets == first.storm.water.droplets
    run_for(edit first, 30s)
    run_for(edit later, 30s)
  }
}

test "a reload forgets the followed stone, the pause and the reader, but not the mark" {
  var world = World(1, saved: tray_with_light_mark())
  for input in [Input.toggle_follow, :cut(world.bench.tray[2].id), :hold_ring, :toggle_pause] {
    world.handle(input)
  }

  expect is_aloft(world, world.followed()) and world.bench.open_slot() == 2

  world = reloaded(world)
  expect masses_of(world) == [300_000, 5000, 250_000, 200_000, 150_000] and marked_slot(world) == 1
  expect world.followed() is none and not world.is_paused and not world.bench.is_in_use()
  expect world.bench.open_slot() == 4 and world.bench.parting() == 1 and world.bench.moment() == 0

  run_for(edit world, 1s)
  expect world.bench.moment() > 20 and world.bench.is_replaying()
}

test "a tray that came back still keeps its heaviest stone and its marked one" {
  var world = world_with_only(tray_with_light_mark())
  let_her_find(edit world, 100_000)
  expect masses_of(world) == [300_000, 5000, 250_000, 200_000, 100_000]
  expect world.bench.heaviest() == 300_000

  let_her_find(edit world, 320_000)
  expect world.bench.heaviest() == 320_000
  for one in [world, reloaded(world)] {
    expect masses_of(one) == [300_000, 5000, 250_000, 200_000, 320_000] and marked_slot(one) == 1
  }
}

test "the twin of a kept stone is a stone of its own, and doesn't share its mark" {
  var world = World(1)
  twin = world.storm.hail.nearest(world.storm.updraft.core)?.id else panic("some hail is aloft")
  world.handle(:toggle_follow)
  run_until(edit world, 120s, now => now.bench.has(twin))

  world = reloaded(world)
  run_until(edit world, 120s, now => now.storm.has_landed(twin))
  send_her_for(edit world, twin)
  run_until(edit world, 10s, now => now.bench.has(twin))
  for _ in 0..2 {
    pair = world.bench.tray.filter(kept => kept.number == twin)
    expect pair.map(kept => kept.id == world.bench.marked) == [true, false]
    expect pair[0].stone == pair[1].stone and world.bench.specimen()?.id == pair[1].id
    expect_all_ice_has_a_place(world)
    world = reloaded(world)
  }
}

// Keeping the core under a followed stone can grow it to 3.6 kg.
test "a tray that outweighs the fallen rain still comes back, and the storm still makes hail" {
  var world = World(1, saved: tray_of([1, 2, 3, 4, 5].map(id => (id, 3600))))
  expect masses_of(world) == [3_600_000; 5] and world.storm.water.rain == 0

  run_for(edit world, 120s)
  expect world.storm.hail.aloft.any(flier => world.storm.water.stone(flier.id).mass > 10_000)
  expect_all_ice_has_a_place(world)
}

test "a tray that's empty, or outweighs the rain and the cloud together, is ignored" {
  stones: List<(StoneId, Size)> =
    each([], [(1, 29_500)], [(1, 70_000_000_000_000), (2, 70_000_000_000_000)])
  (world, first) = (World(1, saved: tray_of(stones)), World(1))
  expect world.bench == first.bench and world.storm.water == first.storm.water
}

const usual_five: List<Text> = ["2.6 cm", "3.4 cm", "5.9 cm", "6.5 cm", "6.7 cm"]

fn reload(tab: BrowserTab) {
  tab.reload()
  tab.set_gpu_drawing(false)
  wait(frame * 4)
}

// Each has its stone's number and its width, and says if it's the marked one.
fn labels(tab: BrowserTab) -> List<Text> {
  List.filled_by(5, k => tab.name_of(css("#tray button:nth-of-type({k + 1})")))
}

fn remembered_masses(tab: BrowserTab) -> List<Size> {
  text = tab.stored(:local, "tray") else return []
  json.decode<SavedTray>(text).stones.map(saved => saved.stone.mass)
}

fn wait_for_a_find(tab: BrowserTab) {
  before = labels(tab)
  expect becomes_true(30s, () => labels(tab) != before)
}

test "the tray that she has gathered after 67 seconds is there after a reload, and after another"
    with test_tabs {
  set_time_limit(10m)
  tab = open_storm(400, 300)
  expect tray_widths(tab) == usual_five and tab.count(css("#tray svg")) == 0
  expect summary(tab).contains("142.749 g") and tab.stored_keys(:local).is_empty()

  wait(67s)
  before = labels(tab)
  for _ in 0..2 {
    reload(tab)
    expect remembered_masses(tab) == [127_305, 142_749, 160_979, 157_276, 249_805]
    expect labels(tab) == before and summary(tab) == "8.1 cm · 249.805 g · 4 trips up · 79 min"
    expect ring_name(tab).starts_with("Ring 1 of 5") and tab.count(css(".toast")) == 0
  }
}

// A grid of colors from each of the cut face, the chart and the tray, with one moment being read.
fn picture_of_bench(tab: BrowserTab) -> List<TestColor> {
  tab.press("p")
  turn_to_moment(tab, 300)
  wait(3s)
  draw_frame(tab)
  ["#slice", "#chart", "#tray"].flat_map(selector => {
    box = rect_of(tab, selector)
    List.filled_by(144, k => color_of(tab, box.at + box.size * vec2(F32(k % 12), F32(k / 12)) / 12))
  })
}

test "stones that come back are drawn just as they were" with test_tabs {
  set_time_limit(10m)
  tab = open_storm(400, 700)
  before = picture_of_bench(tab)
  tab.store(:local, "tray", json.encode(SavedTray.of(World(1).bench)))
  reload(tab)
  expect moment_shown(tab) < 20
  expect before.any(color => color.r > 190) and picture_of_bench(tab) == before
}

test "a reload keeps the mark, but not the followed stone, the held ring or the pause"
    with test_tabs {
  set_time_limit(5m)
  tab = open_storm(400, 700, remembered: json.encode(tray_with_light_mark()))
  tab.press("f")
  tab.click("Read stone 44, 8.1 cm")
  tab.press("]")
  tab.press("p")
  wait(frame)
  expect summary(tab).contains("250.000 g") and tab.is_visible("Resume")
  expect tab.attribute("Follow", "aria-pressed") == "true"

  reload(tab)
  expect labels(tab) == [
    "Read stone 20, 8.6 cm",
    "Read stone 71, 2.2 cm, which you followed",
    "Read stone 44, 8.1 cm",
    "Read stone 2, 7.5 cm",
    "Read stone 99, 6.8 cm",
  ]
  expect summary(tab).contains("150.000 g") and tab.attribute("Follow", "aria-pressed") == "false"

  (moment, figures) = (moment_shown(tab), water_figures(tab))
  wait(1s)
  expect moment_shown(tab) != moment and water_figures(tab) != figures
}

// Her finds in the first 40 seconds include one of 160.979 g, and none that's heavier.
test "a later stone is only a record if it beats those that came back" with test_tabs {
  set_time_limit(10m)
  grams = each(160, 161)
  tab = open_storm(400, 300, remembered: json.encode(tray_of([(1, grams)])))
  expect tab.count(css(".toast")) == 0
  expect becomes_true(40s, () => remembered_masses(tab).has(160_979))
  expect tab.count(css(".toast"), showing: "A record stone: 7.0 cm") == 161 - grams
}

test "if what's remembered can't be read, the page opens as on a first visit, and leaves it there"
    with test_tabs {
  set_time_limit(10m)
  good = json.encode(tray_of([(1, 5)]))
  huge = `{"ice":"clear","mass":72057594037927936,"from":0,"to":1},`
  text = each(
    "hail",
    good[..good.size / 2],
    good.replace(`"layers":[`, `"layers":[` + huge.repeat(200)),
    json.encode(tray_of([(1, 70_000_000_000_000), (2, 70_000_000_000_000)])),
    json.encode(tray_of([(1, 9_000_000_000_000), (2, 9_000_000_000_000)])),
  )
  tab = open_storm(400, 300, remembered: text)
  expect tray_widths(tab) == usual_five and summary(tab).contains("142.749 g")
  expect tab.stored(:local, "tray") == text
}

test "while storage is full her finds can still be read, and a later change is remembered"
    with test_tabs {
  set_time_limit(10m)
  tab = open_storm(400, 300)
  tab.set_storage_full(true)
  wait_for_a_find(tab)
  tab.press("]")
  wait(frame)
  expect summary(tab).starts_with(tray_widths(tab)[4]) and not summary(tab).contains("142.749 g")
  expect ring_name(tab).starts_with("Ring 2 of")
  expect remembered_masses(tab).is_empty() and tab.texts(role(:alert)).all(text => text == "")

  tab.set_storage_full(false)
  wait_for_a_find(tab)
  expect remembered_masses(tab).map(words.width) == tray_widths(tab)
}

test "two tabs each go on with their own tray, and the one that changed last is remembered"
    with test_tabs {
  set_time_limit(10m)
  first = open_storm(400, 300)
  first.press("p")
  second = open_storm(400, 300)
  wait_for_a_find(second)
  second.press("p")
  expect tray_widths(first) == usual_five

  third = open_storm(400, 300)
  expect labels(third) == labels(second)

  // The third is running too, but she's resting there.
  first.press("c")
  wait_for_a_find(first)
  expect labels(third) == labels(second) and labels(first) != labels(second)

  reload(third)
  expect labels(third) == labels(first)
}
