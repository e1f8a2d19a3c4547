// The watcher's own finds, and sending her for a stone with the keys.
import test_tabs { wait }
import ./bench/bench { tray_size }
import ./bench/words
import ./browsing {
  color_near, draw_frame, is_amber, open_desktop, open_storm, summary, tray_widths, twin_after,
}
import ./world { Side, World, expect_all_ice_has_a_place, run_for }

test "left alone, the watcher fills her tray, and keeps her heaviest stone" {
  var world = World(1), record = 0
  expect world.bench.specimen() is not none
  for _ in 0..25 {
    run_for(edit world, 10s)
    expect world.bench.heaviest() >= record
    record = world.bench.heaviest()
    expect_all_ice_has_a_place(world)
  }

  expect world.bench.tray.size == tray_size
}

test "a stone that was asked for is opened, even for someone who reads a ring meanwhile" {
  var world = World(1)
  reading = world.bench.specimen()?.id
  asked_for = world.storm.fallen_largest()
  world.handle(:fetch_largest)
  world.handle(:point_into_slice(world.layout.from_slice(vec2(0.5, 0))))
  expect world.bench.is_being_read() and world.bench.specimen()?.id == reading

  run_for(edit world, 4s)
  expect asked_for != reading and world.bench.specimen()?.id == asked_for

  // One that she chooses for herself waits on the tray.
  tray = world.bench.tray.map(specimen => specimen.id)
  run_for(edit world, 40s)
  expect world.bench.tray.any(specimen => not tray.has(specimen.id))
  expect world.bench.specimen()?.id == asked_for
}

test "sending her for the largest stone resumes a paused storm" with test_tabs {
  set_time_limit(5m)
  tab = open_desktop()
  tab.press("p")
  tab.press("c")
  wait(5s)
  expect tab.is_visible("Pause") and summary(tab).starts_with("4.4 cm · 39.386 g")
  expect tray_widths(tab) == ["3.4 cm", "5.9 cm", "6.5 cm", "6.7 cm", "4.4 cm"]
}

test "the keys can send for each stone on the ground, wherever she is and whatever she's doing" {
  set_time_limit(2m)
  var world = World(1)
  run_for(edit world, 9s * each(0..6))
  var sent_for = Set<StoneId?>()
  for side in [each(Side.west, Side.east), :west, :east] {
    for _ in 0..world.storm.fallen.size {
      world.handle(:fetch_next(side))
      sent_for.add(world.watcher.errand)
    }
  }

  expect world.storm.fallen.size > 3 and world.storm.fallen.all(stone => sent_for.has(stone.id))
}

test "the keys can send for a stone that isn't the largest" with test_tabs {
  set_time_limit(5m)
  tab = open_storm(400, 700)
  storm = twin_after(0).storm
  row = storm.fallen.sorted_by(stone => (stone.rest.x * 1000).to_int_clamped())
  wanted = row[row.size - 3].id
  expect wanted != storm.fallen_largest()

  for _ in row { tab.press(".") }
  for _ in 0..2 { tab.press(",") }
  draw_frame(tab)
  expect is_amber(color_near(tab, row[row.size - 3].rest + vec2(0.09, 0.41)))

  wait(4s)
  expect summary(tab).contains(words.grams(storm.water.stone(wanted).mass))
}
