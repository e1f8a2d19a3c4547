// Reading a cut stone: naming its rings, holding one and letting it go, and how long it stays open.
import shading { Vec2, direction, vec2 }
import test_tabs { BrowserTab, becomes_true, css, wait }
import ./bench/specimen { Specimen }
import ./bench/words
import ./browsing {
  color_of, draw_frame, frame, layout_of, moment_shown, open_desktop, open_storm, point_at,
  put_finger, rect_of, ring_name, summary, text_of, turn_to_moment, twin_after,
}
import ./rules/water { StoneId }
import ./storm/storm { beat_seconds }
import ./world { World, press_at, run_for }

fn expect_grapes_second_ring(tab: BrowserTab) {
  expect text_of(tab, "#bench h2") == "As big as a grape"
  expect summary(tab) == "2.6 cm · 8.107 g · 2 trips up · 31 min"
  expect ring_name(tab) == "Ring 2 of 4: clear ice"
  expect text_of(tab, "#ring p")
    == "1.261 g of droplets spread out before freezing, 4.5 to 5.9 km up, at −9 to −19 °C."
}

test "the tray's first stone is a grape, and its second ring is clear" with test_tabs {
  set_time_limit(5m)
  tab = open_desktop()
  tab.press("p")
  tab.click(css("#tray button:first-of-type"))
  tab.press("]")
  wait(frame)
  expect_grapes_second_ring(tab)
}

test "the README's example runs as shown, even for someone who takes their time" with test_tabs {
  set_time_limit(5m)
  tab = open_desktop()
  wait(15s)
  tab.press("p")
  tab.click(css("#tray button:first-of-type"))
  wait(20s)
  for _ in 0..3 { tab.press("[") }
  wait(frame)
  expect ring_name(tab) == "Ring 1 of 4: white ice"

  tab.press("]")
  wait(frame)
  expect_grapes_second_ring(tab)
}

// The point of the cut face that's in the middle of a ring, straight below the center.
pub fn middle_of_ring(tab: BrowserTab, specimen: Specimen, ring: Int) -> Vec2 {
  (inner, outer) = specimen.edges(ring)
  layout_of(tab).from_slice(specimen.outline().point_at((inner + outer) / 2, vec2(0, 1)))
}

pub fn width_of(specimen: Specimen, ring: Int) -> F32 {
  specimen.edges(ring).1 - specimen.edges(ring).0
}

pub fn expect_rings(tab: BrowserTab, specimen: Specimen) {
  layout = layout_of(tab)
  for ring, layer in specimen.stone.layers {
    point = middle_of_ring(tab, specimen, ring)
    if width_of(specimen, ring) >= 0.07 {
      color = color_of(tab, point)
      expect if layer.ice == :white { color.r > 170 } else { color.r < 140 and color.b > 70 }
    }

    // A thin ring is frayed into its neighbors here and there, so it's judged all the way round.
    (inner, outer) = specimen.edges(ring)
    around = List.filled_by(
      12,
      k => specimen.outline().point_at((inner + outer) / 2, direction(F32(k) * 0.52)),
    )
    red = around.sum(offset => color_of(tab, layout.from_slice(offset)).r) / 12
    expect (red > 155) == (layer.ice == :white)

    point_at(tab, point)
    wait(frame)
    expect ring_name(tab) == words.ring_name(specimen, ring)
    expect text_of(tab, "#ring p") == words.ring_story(specimen, ring)
  }
}

// A stone is drawn in each slot, with the bench showing between them.
fn expect_tray(tab: BrowserTab) {
  for slot in 0..5 {
    place = layout_of(tab).tray_slot(slot)
    expect color_of(tab, place.center()).b > 70 and color_of(tab, place.at + vec2(1, 2)).b < 60
  }
}

test "the cut stone shows each ring as its kind of ice, and names the one that's pointed at"
    with test_tabs {
  set_time_limit(5m)
  tab = open_storm()
  draw_frame(tab)
  specimen = twin_after(1).bench.specimen() else panic("she has cut one already")
  expect text_of(tab, "#bench h2") == words.title(specimen.stone.mass)
  expect summary(tab) == words.summary(specimen)

  expect specimen.stone.layers.size > 2
  expect_rings(tab, specimen)
  expect_tray(tab)
}

test "a stone on the tray can be opened, and read with buttons" with test_tabs {
  set_time_limit(5m)
  tab = open_storm()
  first = twin_after(0).bench.tray[0]
  tab.click("Read stone {first.id}, {words.width(first.stone.mass)}")
  tab.click("Outer ring")
  wait(frame)
  expect tab.texts(css("#tray [aria-pressed=true]")) == [words.width(first.stone.mass)]
  expect ring_name(tab) == words.ring_name(first, 1)

  tab.click("Inner ring")
  wait(frame)
  expect ring_name(tab) == words.ring_name(first, 0)
}

test "the bracket keys read the rings outward and inward" with test_tabs {
  set_time_limit(5m)
  tab = open_storm(400, 300)
  turn_to_moment(tab, 0)
  var seen = List<Text>()
  for key in ["]", "]", "[", "[", "["] {
    tab.press(key)
    wait(frame)
    seen.push(ring_name(tab).cut_text(" of ").0)
  }

  expect seen == ["Ring 2", "Ring 3", "Ring 2", "Ring 1", "Ring 1"]
}

test "a ring is held while it's pointed at, and the replay goes on once the pointer has left"
    with test_tabs {
  set_time_limit(5m)
  tab = open_storm(400, 700)
  point_at(tab, rect_of(tab, "#slice").center())
  wait(6s)
  expect ring_name(tab).starts_with("Ring 1 of") and moment_shown(tab) == 0

  point_at(tab, vec2(5, 5))
  wait(6s)
  expect moment_shown(tab) != 0
}

test "a mouse that rests in a corner of the face's box, off the stone, holds no ring"
    with test_tabs {
  set_time_limit(5m)
  tab = open_desktop()
  before = moment_shown(tab)
  tab.press("p")
  point_at(tab, rect_of(tab, "#slice").at + vec2(3, 3))
  wait(3s)
  expect moment_shown(tab) == before + 78
}

test "a ring that's turned to with a key stays for as long as it takes to read" with test_tabs {
  set_time_limit(5m)
  tab = open_storm(400, 300)
  tab.press("[")
  wait(frame)
  story = text_of(tab, "#ring p")
  wait(8s)
  expect text_of(tab, "#ring p") == story
}

type Reader = finger_on_face | pointer_on_chart | keys

// The replay would start again after five seconds, and leave the ring within three more.
test "each way of reading a ring holds it until it's let go, and then the replay goes on"
    with test_tabs {
  set_time_limit(5m)
  tab = open_storm(400, 700)
  reader = each(Reader.finger_on_face, Reader.pointer_on_chart, Reader.keys)
  match reader {
    :finger_on_face => put_finger(tab, rect_of(tab, "#slice").center())
    :pointer_on_chart => {
      point_at(tab, rect_of(tab, "#chart").at + vec2(20, 10))
      tab.pointer_down()
    }
    :keys => tab.press("[")
  }

  wait(frame)
  name = ring_name(tab)
  wait(8s)
  expect ring_name(tab) == name

  match reader {
    :finger_on_face => tab.finger_up()
    :pointer_on_chart => tab.pointer_up()
    :keys => tab.press("escape")
  }

  expect becomes_true(9s, () => ring_name(tab) != name)
}

fn ring_number(tab: BrowserTab) -> Int {
  ring_name(tab).words().list()[1].to_int() else panic("a ring has a number")
}

test "a ring's button holds it for a few seconds, and its key goes on holding it" with test_tabs {
  set_time_limit(5m)
  is_key = each(false, true)
  tab = open_desktop()
  tab.press("p")
  if is_key { tab.press("]") } else { tab.click("Outer ring") }
  wait(4s)
  expect ring_name(tab) == "Ring 4 of 9: white ice"

  wait(11s)
  expect if is_key { ring_number(tab) == 4 } else { ring_number(tab) > 4 }
}

test "a ring that a key holds is let go when the mouse leaves the chart" with test_tabs {
  set_time_limit(5m)
  tab = open_desktop()
  tab.press("p")
  tab.press("]")
  wait(8s)
  point_at(tab, rect_of(tab, "#chart").center())
  point_at(tab, vec2(5, 5))
  wait(4s)
  expect ring_number(tab) == 4

  wait(10s)
  expect ring_number(tab) > 4
}

test "dragging a core that's already held doesn't end reading, but a new press does"
    with test_tabs {
  set_time_limit(5m)
  tab = open_desktop()
  point_at(tab, vec2(464, 330))
  tab.pointer_down()
  wait(frame)
  tab.press("]")
  point_at(tab, vec2(520, 330))
  wait(15s)
  expect ring_name(tab) == "Ring 4 of 9: white ice"

  tab.pointer_up()
  tab.pointer_down()
  expect becomes_true(4s, () => summary(tab).starts_with("6.4 cm · 125.235 g"))
}

fn lightest_kept(world: World) -> StoneId {
  world.bench.tray.min_by(kept => kept.stone.mass)?.id else panic("the tray is full")
}

test "a stone that's opened from the tray isn't put out to melt by the next that she brings" {
  var world = World(1)
  run_for(edit world, 45s)
  chosen = lightest_kept(world)
  world.handle(:cut(chosen))
  run_for(edit world, 2s)
  expect world.bench.specimen()?.id == chosen
}

// She brings a stone every 22 seconds or so, and a record one sooner.
test "whenever and however a person opens a stone, it stays for its whole journey, and no longer" {
  set_time_limit(2m)
  var world = World(1)
  run_for(edit world, 7s * each(0..8))
  chosen = if each(true, false) {
    world.handle(:cut(lightest_kept(world)))
    lightest_kept(world)
  } else {
    stone = world.storm.fallen.last() else panic("some hail has fallen")
    press_at(edit world, stone.at())
    for _ in 0..60 {
      if not world.bench.has(stone.id) { world.step(beat_seconds) }
    }

    stone.id
  }

  // The cut takes 1.3 seconds, the replay shows 26 waypoints a second, and then the reader lingers.
  for _ in 0..13 + world.storm.water.stone(chosen).path.size * 10 / 26 + 40 {
    expect world.bench.specimen()?.id == chosen
    world.step(beat_seconds)
  }

  expect not world.bench.is_replaying()
  run_for(edit world, 30s)
  expect world.bench.specimen()?.id != chosen
}

test "someone who goes back to steering has done with the stone that they opened" {
  var world = World(1)
  world.handle(:cut(lightest_kept(world)))
  press_at(edit world, vec2(0, 6))
  expect not world.bench.is_in_use()
}
