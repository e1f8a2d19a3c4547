// The open stone's path in the sky: what's drawn, when it shows, and how the view slides to it.
import shading { Vec2, vec2 }
import test_tabs { BrowserTab, wait }
import ./bench/specimen { Specimen }
import ./bench/words
import ./browsing {
  brightness, color_near, color_of, draw_frame, frame, grow_and_cut, is_amber, is_white, layout_of,
  moment_shown, open_storm, point_at, rect_of, ring_name, turn_to_moment, twin_after,
}
import ./layout { Rect }
import ./reading { middle_of_ring }
import ./rules/stone { Waypoint }
import ./storm/storm { Fallen, Storm, beat_seconds }
import ./world {
  Deed, Input, World, input_for, is_on_stage, phone, press_at, run_as_page, run_for, run_until,
  send_her_for,
}

test "a ring points to its own stretch of the path, and the storm dims behind it" with test_tabs {
  set_time_limit(20m)
  tab = open_storm()
  specimen = twin_after(0).bench.specimen() else panic("she has cut one already")
  (ring, other_ring) = (specimen.stone.layers.size - 1, 1)
  point_at(tab, middle_of_ring(tab, specimen, ring))
  wait(1s)
  draw_frame(tab)
  expect has_border_in_sky(tab, middle_of(specimen.stretch(ring)))
  expect not has_border_in_sky(tab, middle_of(specimen.stretch(other_ring)))
  expect brightness(color_near(tab, middle_of(specimen.stretch(other_ring)))) > 130
  expect color_near(tab, vec2(7, 7.5)).b < 100
  expect_pointer_line(tab, specimen)
  expect has_border_in_face(tab, specimen, specimen.edges(ring).0)
  expect not has_border_in_face(tab, specimen, specimen.edges(other_ring).1)

  // The slider goes the other way, from a moment of the path to its ring.
  turn_to_moment(tab, specimen.stone.layers[other_ring].from)
  point_at(tab, vec2(5, 5))
  wait(frame)
  draw_frame(tab)
  expect ring_name(tab) == words.ring_name(specimen, other_ring)
  expect has_border_in_sky(tab, middle_of(specimen.stretch(other_ring)))
}

// The slider says which moment is being read. A line joins its ice to its place in the storm, and
// the chart has a dot at its time and its height.
fn expect_pointer_line(tab: BrowserTab, specimen: Specimen) {
  moment = moment_shown(tab)
  (layout, chart, place) =
    (layout_of(tab), rect_of(tab, "#chart"), specimen.stone.path[moment].place)
  in_storm = layout.to_window(hail.position_of(place))
  toward = layout.to_slice(in_storm).normalize_or_zero()
  in_ice = layout.from_slice(specimen.outline().point_at(specimen.depths[moment], toward))
  midway = in_storm.mix(in_ice, 0.6)
  expect is_white(color_of(tab, in_storm))
  expect [-1, 0, 1].any(k => is_amber(color_of(tab, midway + vec2(0, F32(k)))))

  in_chart = vec2(F32(moment) / F32(specimen.last_moment()), 1 - F32(place.height) / 10_500)
  expect is_white(color_of(tab, chart.at + chart.size * in_chart))
}

// Whether the cut face has an amber line at this depth, on the side away from the pointer line.
fn has_border_in_face(tab: BrowserTab, specimen: Specimen, depth: F32) -> Bool {
  point = layout_of(tab).from_slice(specimen.outline().point_at(depth, vec2(1, 0)))
  [-1, 0, 1].any(k => is_amber(color_of(tab, point + vec2(F32(k), 0))))
}

fn middle_of(stretch: [Waypoint]) -> Vec2 { hail.position_of(stretch[stretch.size / 2].place) }

// Whether a stretch's amber border passes within a few pixels of a place.
fn has_border_in_sky(tab: BrowserTab, place: Vec2) -> Bool {
  center = layout_of(tab).to_window(place)
  [vec2(1, 0), vec2(-1, 0), vec2(0, 1), vec2(0, -1)].any(side => {
    is_amber(color_of(tab, center + side * 4)) or is_amber(color_of(tab, center + side * 5))
  })
}

test "on a phone, the pointer line stops short of the water's figures and the stone's title"
    with test_tabs {
  set_time_limit(10m)
  tab = open_storm(390, 800)
  tab.press("[")
  wait(1s)
  draw_frame(tab)
  (water, title) = (rect_of(tab, "#water"), rect_of(tab, "#bench hgroup"))
  expect has_line_at(tab, water.at.y - 12) and has_line_at(tab, title.at.y - 8)
  expect not has_line_at(tab, water.center().y) and not has_line_at(tab, title.center().y)
}

// The line comes up from the cut face, on the left, to a path that's near the middle.
fn has_line_at(tab: BrowserTab, y: F32) -> Bool {
  List.filled_by(100, k => vec2(F32(95 + k), y)).any(point => is_amber(color_of(tab, point)))
}

test "after an arrow key and a pause, a ring points to its stretch of the path within a second"
    with test_tabs {
  set_time_limit(10m)
  tab = open_storm()
  specimen = twin_after(0).bench.specimen() else panic("she has cut one already")
  tab.press("left")
  wait(1s)
  tab.press("p")
  for _ in 0..2 { tab.press("]") }
  wait(frame * 9)
  draw_frame(tab)
  expect ring_name(tab) == "Ring 5 of 9: clear ice"
  expect has_border_in_sky(tab, middle_of(specimen.stretch(4)))
  expect_pointer_line(tab, specimen)
}

fn place_being_read(world: World) -> Vec2 {
  specimen = world.bench.specimen() else panic("a stone is open")
  hail.position_of(specimen.stone.path[world.bench.moment()].place)
}

// A stone that has just been opened has to finish coming apart first.
fn expect_reading_shows_its_path(edit world: World) {
  run_until(edit world, 2s, now => now.bench.parting() == 1)
  world.handle(:hold_ring)
  run_as_page(edit world, 1s)
  expect world.fades.path_shown > 0.99 and is_on_stage(world.layout, place_being_read(world))
}

test "whatever came before a pause, reading shows the path once no pointer holds the core" (
  deeds: [Deed; 4],
) {
  set_time_limit(3m)
  var world = World(1)
  for deed in deeds {
    world.handle(input_for(deed, world))
    world.step(beat_seconds)
  }

  if not world.is_paused { world.handle(:toggle_pause) }
  world.handle(:release(1))
  expect_reading_shows_its_path(edit world)
}

// Steers until the ground has a stone with a ring that formed wholly past the edge of a phone's
// stage, and then has that stone cut.
fn cut_far_stone(edit world: World, hand: fn(F32) -> Vec2) {
  for beat in 0..3000 {
    press_at(edit world, hand(F32(beat) * beat_seconds))
    world.step(beat_seconds)
    far = world.storm.fallen.first_where(fallen => {
      stone = world.storm.water.stone(fallen.id)
      stone.layers.any(layer => {
        stone.path[layer.from..layer.to].all(point => point.place.east.abs() > 7000)
      })
    }) else continue

    world.handle(:release(1))
    send_her_for(edit world, far.id)
    run_for(edit world, 6s)
    expect world.bench.specimen()?.id == far.id
    return
  }

  panic("no such stone fell in five minutes")
}

test "a ring that formed far to the east points to a place that a phone shows" {
  var world = World(1)
  world.arrange(phone)
  cut_far_stone(edit world, _ => vec2(5, 6))
  world.handle(:turn_rings(-99))
  for _ in 0..20 {
    run_for(edit world, 2s)
    expect is_on_stage(world.layout, place_being_read(world))
    world.handle(:turn_rings(1))
  }
}

// A core that's swung from side to side can give a path that's wider than the stage.
test "wherever a stone has been, the moment that's being read is on the stage" {
  set_time_limit(5m)
  var world = World(1)
  world.arrange(Layout { stage: Rect { size: each(vec2(390, 488), vec2(748, 680)) } })
  (middle, swing, height) = each((F32(-5), F32(0), F32(6)), (5, 0, 6), (0, 7, 7.5))
  cut_far_stone(edit world, time => vec2(middle + swing * (time * 0.06).sin(), height))
  world.handle(:toggle_pause)
  for moment in 0..(world.bench.specimen()?.stone.path.size else 0) {
    world.handle(:show_moment(moment))
    run_for(edit world, 1s)
    expect is_on_stage(world.layout, place_being_read(world))
  }

  // Once the reader goes back to the storm, all of the field is there to be pressed again.
  press_at(edit world, vec2(0, 6))
  run_for(edit world, 2s)
  expect [F32(-6.5), 6.5].all(x => is_on_stage(world.layout, vec2(x, 0)))
}

test "while paused, the view slides to a far path once the pointer lifts, and a key's hold waits" {
  var world = World(1)
  world.arrange(phone)
  cut_far_stone(edit world, _ => vec2(5, 6))
  path = world.bench.specimen()?.stone.path else panic("a stone is open")
  far = path.find_where(point => point.place.east > 7000) else panic("it went that far")
  press_at(edit world, vec2(0, 6))
  for input in [Input.nudge(vec2(-1, 0)), :toggle_pause, :show_moment(far)] { world.handle(input) }
  run_for(edit world, 3s)
  expect world.fades.path_shown < 0.01 and not is_on_stage(world.layout, place_being_read(world))

  world.handle(:release(1))
  expect_reading_shows_its_path(edit world)

  world.handle(:toggle_pause)
  run_for(edit world, 2s)
  expect world.hand() is not none and world.fades.path_shown < 0.01
}

test "the picture slides over to show a path that lies past the edge of a phone's stage"
    with test_tabs {
  set_time_limit(15m)
  tab = open_storm(390, 800)
  specimen = grow_and_cut(tab, vec2(6.5, 6), far_stone)

  // The path's easternmost point ends up 0.6 km inside the stage, which is 14 km across.
  path = specimen.stone.path
  moment = path.find_where(point => path.all(other => other.place.east <= point.place.east))
    else panic("a path is never empty")
  turn_to_moment(tab, moment)
  wait(3s)
  draw_frame(tab)
  expect is_white(color_near(tab, vec2(6.4, hail.position_of(path[moment].place).y)))
}

fn far_stone(storm: Storm) -> Fallen? {
  storm.fallen.first_where(fallen => {
    fallen.age > 1 and storm.water.stone(fallen.id).path.any(point => point.place.east > 8000)
  })
}
