// Following a stone: starting and stopping, watching it grow, and bringing it in. Choosing one by a
// press is in presses.tests.
import json
import shading { Vec2, direction, vec2 }
import test_tabs { BrowserTab, becomes_true, css, wait }
import ./bench/saved_tray { tray_of }
import ./bench/specimen { Specimen }
import ./bench/words
import ./browsing {
  click_at, color_near, color_of, draw_frame, frame, has_core_at, is_green, layout_of, moment_shown,
  open_storm, point_at, press_both, rect_of, ring_name, summary, text_of, twin_after,
}
import ./reading { expect_rings }
import ./rules/water { StoneId }
import ./storm/hail
import ./storm/storm { beat_seconds }
import ./world {
  Input, World, expect_all_ice_has_a_place, is_aloft, press_at, run_as_page, run_for, run_until,
  send_her_for, start_following, world_with,
}

test "F follows the stone that's nearest the core, and keeps to it, with the core still held" {
  var world = world_with([vec2(-2, 6.9), vec2(0, 6), vec2(0.4, 6.9)])
  press_at(edit world, vec2(0, 6.9))
  world.handle(:toggle_follow)
  expect world.followed() == 3 and world.bench.specimen()?.id == 3 and world.hand() is not none

  run_for(edit world, 2s)
  expect world.storm.hail.nearest(world.storm.updraft.core)?.id != 3
  expect world.followed() == 3 and world.bench.specimen()?.stone == world.storm.water.stone(3)
  expect world.bench.moment() == 20
}

test "F again stops following, and the bench shows a stone from the tray" {
  var world = World(1)
  press_at(edit world, vec2(0, 6))
  world.handle(:toggle_follow)
  expect is_aloft(world, world.bench.specimen()?.id)

  world.handle(:toggle_follow)
  expect world.followed() is none and world.bench.open_slot() is not none
  expect world.hand() is not none
}

test "F does nothing with no stone aloft, and doesn't resume a paused storm" {
  var empty = world_with([]), paused = world_with([vec2(1, 6)])
  empty.handle(:toggle_follow)
  expect empty.followed() is none and empty.bench.specimen() is none

  paused.handle(:toggle_pause)
  paused.handle(:toggle_follow)
  expect paused.followed() == 1 and paused.is_paused and not paused.has_been_steered
}

fn followed_by(twin: World) -> Specimen { twin.bench.followed else panic("a stone is followed") }

test "the Follow button and the F key put a flying stone on the bench, and take it off again"
    with test_tabs {
  set_time_limit(5m)
  tab = open_storm()
  var twin = twin_after(0)
  tab.click("Follow")
  twin.handle(:toggle_follow)
  wait(frame * 19)
  draw_frame(tab)
  run_as_page(edit twin, frame * 20)
  specimen = followed_by(twin)
  expect tab.attribute("Follow", "aria-pressed") == "true"
  expect text_of(tab, "#whereabouts") == "Still aloft"
  expect summary(tab) == words.summary(specimen)
  expect ring_name(tab) == words.ring_name(specimen, specimen.stone.layers.size - 1)
  expect tab.count(css("#tray [aria-pressed=true]")) == 0

  tab.press("p")
  expect specimen.stone.layers.size > 2
  expect_rings(tab, specimen)

  tab.press("f")
  wait(frame)
  expect tab.attribute("Follow", "aria-pressed") == "false" and text_of(tab, "#whereabouts") == ""
  expect tab.count(css("#tray [aria-pressed=true]")) == 1
}

// Her own finds keep coming meanwhile.
test "in a real storm, a followed stone has the bench all the way, and its buried rings never change" {
  set_time_limit(2m)
  var world = World(1)
  run_for(edit world, 5s * each(0..4))
  if each(true, false) { press_at(edit world, vec2(0, 6)) }
  world.handle(:toggle_follow)
  var seen = copy (world.bench.followed else panic("some hail is aloft"))
  while world.followed() is not none {
    world.step(beat_seconds)
    shown = world.bench.specimen() else panic("a stone is open")
    expect shown.id == seen.id and shown.stone == world.storm.water.stone(seen.id)
    expect world.followed() is none or world.bench.ring() == shown.stone.layers.size - 1
    for ring in 0..seen.stone.layers.size - 1 {
      expect shown.stone.layers[ring] == seen.stone.layers[ring]
      expect shown.stretch(ring) == seen.stretch(ring)
    }

    seen = shown
  }

  expect_brought_in(world, seen.id)
  run_for(edit world, 150s)
  expect world.bench.marked == seen.id and world.bench.has(seen.id)
}

test "a pointer that's held on a followed stone's chart keeps to its place as the chart grows"
    with test_tabs {
  set_time_limit(5m)
  tab = open_storm(400, 700)
  var twin = twin_after(0)
  tab.press("f")
  twin.handle(:toggle_follow)
  wait(frame)
  chart = rect_of(tab, "#chart")
  point_at(tab, chart.at + chart.size * vec2(0.2, 0.5))
  tab.pointer_down()
  point_at(tab, chart.at + chart.size * vec2(0.75, 0.5))
  wait(frame * 30)
  run_as_page(edit twin, frame * 31)

  // The page leaves a slider's own value alone while it's pressed, so it's read just afterward.
  tab.pointer_up()
  wait(frame)
  moment = moment_shown(tab)
  expect (F32(moment) - F32(followed_by(twin).last_moment()) * 0.75).abs() < 1.5
}

fn place_of_followed(twin: World) -> Vec2 {
  twin.storm.position_of(followed_by(twin).id) else panic("a followed stone has a place")
}

// Runs the twin until the followed stone's place is as wanted, and then draws the page there.
fn draw_when(tab: BrowserTab, edit twin: World, is_wanted: fn(Vec2) -> Bool) -> Vec2 {
  var frames = 0
  while frames == 0 or not is_wanted(place_of_followed(twin)) {
    run_as_page(edit twin, frame)
    frames += 1
  }

  wait(frame * (frames - 1))
  draw_frame(tab)
  twin.layout.to_window(place_of_followed(twin))
}

// The viewfinder has a corner on each diagonal.
fn has_viewfinder_at(tab: BrowserTab, point: Vec2) -> Bool {
  [vec2(1, 1), vec2(1, -1), vec2(-1, 1), vec2(-1, -1)].all(way => {
    [8, 9, 10, 11].any(k => is_green(color_of(tab, point + way * F32(k))))
  })
}

test "on a phone, an arrow points to a followed stone that's off the stage, until it comes back"
    with test_tabs {
  set_time_limit(15m)
  tab = open_storm(390, 800)
  var twin = twin_after(0)
  twin.arrange(layout_of(tab))
  press_both(tab, edit twin, vec2(6, 6))
  wait(frame * 200)
  run_as_page(edit twin, frame * 200)
  tab.press("f")
  twin.handle(:toggle_follow)

  away = draw_when(tab, edit twin, place => place.x > 7.5)
  expect [362, 372, 382].all(x => is_green(color_of(tab, vec2(F32(x), away.y))))
  expect summary(tab) == words.summary(followed_by(twin))
  expect twin.layout.pan == 0 and has_core_at(tab, vec2(5, 6))

  back = draw_when(tab, edit twin, place => place.x < 5.5)
  expect has_viewfinder_at(tab, back)
  expect List.filled_by(120, k => vec2(382, F32(k * 4))).all(at => not is_green(color_of(tab, at)))

  // A trail is 48 waypoints long, so any part of the path that's older is drawn only for following.
  path = followed_by(twin).stone.path
  older = path[..path.size - 48]
    .filter(point => point.frozen > 0 and point.place.east < 6800)
    .map(point => hail.position_of(point.place))
    .filter(
      place => (place - vec2(5, 6)).length() > 1 and (place - place_of_followed(twin)).length() > 1
    )
  expect older.size > 50 and older.all(place => color_near(tab, place).g > 150)
}

test "the core's ring shows all the way round, in front of a followed path or one that's read"
    with test_tabs {
  set_time_limit(15m)
  tab = open_storm()
  var twin = twin_after(0)
  twin.arrange(layout_of(tab))
  press_both(tab, edit twin, vec2(0, 6))
  wait(frame * 10)
  run_as_page(edit twin, frame * 10)
  tab.press("f")
  twin.handle(:toggle_follow)
  wait(frame * 200)
  run_as_page(edit twin, frame * 200)
  tab.press("p")
  draw_frame(tab)
  expect_whole_ring(tab, twin)

  tab.pointer_up()
  tab.press("[")
  wait(1s)
  draw_frame(tab)
  expect_whole_ring(tab, twin)
}

// A path's amber border might pass for the ring, but it's yellower.
fn expect_whole_ring(tab: BrowserTab, twin: World) {
  (core, layout) = (twin.storm.updraft.core, layout_of(tab))
  radius = twin.storm.updraft.ring_radius(F32(twin.storm.time))
  expect followed_by(twin).stone.path
      .count(point => (hail.position_of(point.place) - core).length() < radius)
    > 10
  for k in 0..72 {
    color = color_of(tab, layout.to_window(core + direction(F32(k) * 0.0873) * radius))
    expect color.r > 190 and color.r > color.g + 35 and color.g > color.b + 35
  }
}

// Stone 1 is on the tray, and stone 2 is followed and has just landed, with stone 3 beside it. Each
// is 1 cm wide, since they fall far outside the cloud. `meanwhile` happens while 2 is still aloft.
fn after_landing(meanwhile: [Input]) -> World {
  var world = world_with([vec2(-20, 3), vec2(20, 9), vec2(22, 8.5)])
  run_until(edit world, 10s, now => now.storm.has_landed(1))
  send_her_for(edit world, 1)
  run_until(edit world, 4s, now => now.bench.has(1))
  start_following(edit world, 2)
  for input in meanwhile { world.handle(input) }
  run_until(edit world, 20s, now => now.storm.has_landed(2))
  expect world.storm.water.stone(2).mass == 471 and world.storm.has_landed(3)
  world
}

const reading_another: List<Input> = [:cut(1), :turn_rings(0), :hold_ring]

fn expect_brought_in(world: World, id: StoneId) {
  expect world.bench.has(id) and world.bench.specimen()?.id == id and world.bench.marked == id
  expect world.bench.is_replaying() and world.bench.is_in_use() and world.followed() is none
}

test "a followed stone waits on the ground, unmelted, for as long as another is in use" {
  var world = after_landing(reading_another)
  run_for(edit world, 60s)
  expect world.storm.has_landed(2) and not world.storm.water.stones.has(3)
  expect world.bench.specimen()?.id == 1 and world.bench.moment() == 0
  expect_all_ice_has_a_place(world)

  world.handle(:point_away)
  run_until(edit world, 20s, now => not now.bench.is_in_use())
  expect world.storm.has_landed(2) and world.bench.specimen()?.id == 2

  run_for(edit world, 1s)
  expect_brought_in(world, 2)
}

test "she doesn't wait if the followed stone is asked for, or is itself the one being read" {
  is_asked_for = each(true, false)
  var world = after_landing(if is_asked_for { [] } else { [:hold_ring] })
  if is_asked_for {
    send_her_for(edit world, 2)
    for input in reading_another { world.handle(input) }
  }

  run_until(edit world, 6s, now => now.bench.has(2))
  expect_brought_in(world, 2)
}

test "a stone that she's sent for is opened and replayed before the followed one, and gets no mark" {
  var world = after_landing([])
  send_her_for(edit world, 3)
  run_until(edit world, 6s, now => now.bench.has(3))
  while world.bench.is_in_use() {
    expect world.bench.specimen()?.id == 3 and world.storm.has_landed(2)
    expect world.bench.marked is none
    world.step(beat_seconds)
  }

  run_until(edit world, 3s, now => now.bench.has(2))
  expect_brought_in(world, 2)
}

test "a stone that's no longer followed is left to melt like any other" {
  var world = after_landing(reading_another)
  run_for(edit world, 1s)
  world.handle(:toggle_follow)
  world.handle(:point_away)
  run_for(edit world, 11s)
  expect not world.storm.water.stones.has(2) and world.bench.marked is none
}

test "she gives up a find of her own for the followed stone" {
  var world = world_with([vec2(20, 3), vec2(-20, 3.8)])
  start_following(edit world, 2)
  run_until(edit world, 10s, now => now.watcher.errand == 1)
  run_until(edit world, 10s, now => not now.bench.tray.is_empty())
  expect_brought_in(world, 2)
}

test "a stone that's pressed while paused is followed to the ground, and marked on the tray"
    with test_tabs {
  set_time_limit(5m)
  tab = open_storm(400, 700)
  lowest = twin_after(0).storm.hail.aloft
      .filter(flier => flier.at.y > 1.5)
      .min_by(flier => hail.place_of(flier.at).height)
    else panic("some hail is aloft")
  tab.press("p")
  click_at(tab, layout_of(tab).to_window(lowest.at))
  wait(frame)
  expect text_of(tab, "#whereabouts") == "Still aloft" and tab.count(css("#tray svg")) == 0

  tab.click("Resume")
  expect becomes_true(20s, () => text_of(tab, "#whereabouts") == "Has landed")
  width = summary(tab).cut_text(" · ").0
  expect becomes_true(6s, () => tab.count(css("#tray svg")) == 1)
  expect tab.attribute("Read stone {lowest.id}, {width}, which you followed", "aria-pressed")
    == "true"
  expect tab.attribute("Follow", "aria-pressed") == "false" and text_of(tab, "#whereabouts") == ""
}

// The marked stone is the heaviest, so it's drawn as large as any can be.
test "the tray's mark stands round its own stone, clear of its rings and its size" with test_tabs {
  set_time_limit(5m)
  saved = tray_of([(1, 300), (2, 2400), (3, 250), (4, 200), (5, 150)], marked: 2)
  tab = open_storm(400, 700, remembered: json.encode(saved))
  for (width, height) in [(1280, 760), (390, 800), (320, 560), (667, 375)] {
    tab.resize(width, height)
    wait(frame)
    slot = layout_of(tab).tray_slot(1)
    (mark, size) = (rect_of(tab, "#tray svg path"), rect_of(tab, "#tray .marked span"))
    expect (mark.center() - slot.center()).length() < 1 and mark.radius() >= slot.radius()
    expect mark.size.x < slot.size.x - 10 and mark.at.y + mark.size.y + 1 < size.at.y
  }
}
