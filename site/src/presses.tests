// Which stone a press chooses: in the sky, on a stone near the ground, and on bare ground.
import shading { vec2 }
import test_tabs { wait }
import ./bench/words
import ./browsing { click_at, frame, open_desktop, open_storm, summary, text_of, tray_widths }
import ./layout { Rect }
import ./storm/storm { lay_stone, storm_with }
import ./world {
  World, is_aloft, is_on_stage, masses_of, phone, press_at, run_as_page, run_for, world_of,
  world_with,
}

fn press_beside(edit world: World, place: Vec2, pixels: Vec2) {
  world.handle(:press(1, world.layout.to_window(place) + pixels))
}

test "while paused, a press near a flying stone follows it, and any other press steers" {
  layout = each(Layout {}, phone)
  far = vec2(3, 5) + vec2(30 / layout.pixels_per_km(), 0)
  var world = world_with([far, vec2(3, 5), vec2(0.3, 6.9)])
  world.arrange(layout)
  press_at(edit world, vec2(3, 5))
  expect world.followed() is none and world.hand() is not none

  world.handle(:release(1))
  world.handle(:toggle_pause)
  press_beside(edit world, vec2(3, 5), vec2(10, 0))
  world.handle(:move(1, vec2(0, 0)))
  run_for(edit world, 1s)
  expect world.followed() == 2 and world.is_paused and world.hand() is none
  expect world.storm.updraft.core == vec2(0, 6.9)

  press_beside(edit world, far, vec2(0, 23.9))
  expect world.followed() == 1 and world.is_paused

  // The last two are inside the ring, and on its line.
  (place, pixels) = each(
    (vec2(3, 5), vec2(-40, 0)),
    (vec2(3, 5), vec2(-24.1, 0)),
    (vec2(0.3, 6.9), vec2(0, 0)),
    (vec2(0.47, 6.9), vec2(0, 0)),
  )
  press_beside(edit world, place, pixels)
  expect world.followed() == 1 and not world.is_paused and world.hand() is not none
}

test "a finger that chooses a stone just outside the ring leaves the core with the one that holds it" {
  var world = world_with([vec2(0.3, 6.9)])
  press_at(edit world, vec2(0, 6))
  world.handle(:toggle_pause)
  world.handle(:press(2, world.layout.to_window(vec2(0.5, 6.9))))
  world.handle(:release(2))
  expect world.followed() == 1 and world.is_paused and world.hand().map(at => at.y.round()) == 6
}

// A first visit in a window of 1280 by 760, this long after it opened.
fn desktop_after(time: Duration) -> World {
  var world = World(1)
  world.arrange(Layout { stage: Rect { size: vec2(928, 760) } })
  run_as_page(edit world, time)
  world
}

// What the bench says, once she has had time to fetch a stone.
fn summary_after_click(edit world: World, point: Vec2) -> Text {
  world.handle(:press(1, point))
  world.handle(:release(1))
  run_as_page(edit world, 4s)
  words.summary(world.bench.specimen() else panic("a stone is open"))
}

test "while paused, a press on a stone that's just above the hills follows it" {
  var world = desktop_after(1.8s)
  world.handle(:toggle_pause)
  expect summary_after_click(edit world, vec2(517, each(F32(621), 630)))
    .starts_with("6.4 cm · 125.235 g")
  expect is_aloft(world, world.followed()) and world.is_paused and masses_of(world)[0] == 8107
}

test "a paused click on a stone that's about to land follows it, and leaves the tray alone"
    with test_tabs {
  set_time_limit(5m)
  tab = open_storm(1280, 760)
  wait(frame * 14)
  tab.press("p")
  click_at(tab, vec2(517, 630))
  wait(4s)
  expect summary(tab).starts_with("6.4 cm · 125.235 g")
  expect text_of(tab, "#whereabouts") == "Still aloft" and tab.is_visible("Resume")
  expect tray_widths(tab).first() == "2.6 cm"
}

test "a paused press on a lying stone fetches it, and an unpaused one ignores a flying stone" {
  var paused = desktop_after(1.8s), running = desktop_after(1.8s)
  paused.handle(:toggle_pause)
  expect summary_after_click(edit paused, vec2(542, 661)).starts_with("4.2 cm · 34.276 g")
  expect summary_after_click(edit running, vec2(517, 630)).starts_with("2.3 cm · 5.828 g")
  expect not paused.is_paused and paused.followed() is none and running.followed() is none
}

// A stone of 60 g is drawn 0.16 km in radius while it flies, and 0.13 once it lies. On this
// stage, 24 pixels are 0.6 km.
const forty_to_the_km = Layout { stage: Rect { size: vec2(560, 800) } }

fn paused_with(flying: Vec2, lying: [Vec2]) -> World {
  var storm = storm_with([(flying, 60_000)])
  for rest in lying { lay_stone(edit storm, rest, 60_000) }
  var world = world_of(storm)
  world.arrange(forty_to_the_km)
  world.handle(:toggle_pause)
  world
}

type Hundredths = Int where -50 <= it <= 50

test "while paused, a flying stone can be chosen at any height, whatever lies near it" (
  height: u8,
  lying: [(Hundredths, Hundredths); 3],
  across: Hundredths,
) {
  flying = vec2(3, 0.01 + F32(height) / 200)
  var world = paused_with(flying, lying.map(((x, y)) => vec2(3 + F32(x) / 100, F32(y) / 100)))
  press_at(edit world, flying + vec2(F32(across) * 0.0025, 0))
  expect world.followed() == 1 and world.is_paused and world.watcher.errand is none
}

test "a press on a fallen stone has it fetched and cut, even if it was about to melt" {
  var world = World(1)
  stone =
    world.storm.fallen.min_by(one => (one.lifetime - one.age).to_int_clamped()) else panic("none")
  press_at(edit world, stone.at())
  expect world.hand() is none

  run_for(edit world, 4s)
  expect world.bench.specimen()?.id == stone.id
}

// One of 182.883 g has nearly melted, and lies hidden behind it.
test "a press on the rightmost stone on the ground fetches it, on its middle or off it" {
  set_time_limit(2m)
  var world = desktop_after(103s)
  world.handle(:toggle_pause)
  expect summary_after_click(edit world, vec2(588, each(F32(666), 669)))
    .starts_with("5.0 cm · 59.562 g")
}

// Stone 1 lies at (0, 0), and stone 2 landed after it, 0.1 km to the east. The last press is on
// bare ground.
test "where two lying stones overlap, a press fetches the later, unless it has melted from there" {
  (seconds_left, press, fetched): (F32, Vec2, StoneId) = each(
    (30, vec2(0, 0), 2),
    (30, vec2(-0.1, 0), 1),
    (0.5, vec2(0.08, 0), 1),
    (0.5, vec2(0.1, 0), 2),
    (0.5, vec2(0.3, 0), 2),
  )
  var storm = Storm(1)
  lay_stone(edit storm, vec2(0, 0), 60_000)
  lay_stone(edit storm, vec2(0.1, 0), 60_000, seconds_left: seconds_left)
  var world = world_of(storm)
  if each(true, false) { world.handle(:toggle_pause) }
  press_at(edit world, press)
  expect world.watcher.errand == fetched and not world.is_paused
}

// A bounce can be 0.45 km high, and this stone is drawn 0.42 km in radius.
test "a press on a huge stone at the top of its bounce fetches it, and doesn't steer" {
  var storm = Storm(1)
  lay_stone(edit storm, vec2(0, 0.45), 3_600_000)
  var world = world_of(storm)
  press_at(edit world, vec2(0, ground_height + 0.02))
  expect world.watcher.errand == 1 and world.hand() is none
}

// Sweeping the core away leaves its stones to fall straight down, far out at the side.
test "with the core at its limit, stones come to rest where a phone can see and press them" {
  set_time_limit(2m)
  (side, height) = (F32(each(-1, 1)), F32(each(6, 12)))
  var world = World(1)
  world.arrange(phone)
  for second in 0..120 {
    if second % 60 == 0 {
      press_at(edit world, vec2(if second == 0 { side * 7 } else { side * -7 }, height))
    }

    run_for(edit world, 1s)
    for stone in world.storm.fallen {
      expect is_on_stage(phone, stone.rest) and (stone.age < 2 or is_on_stage(phone, stone.at()))
    }
  }

  // A stone that's hidden behind another can't be pressed.
  drawn = balls.on_the_ground(world.storm)
  settled = world.storm.fallen.filter(
    stone => stone.age > 2 and balls.in_front(drawn, stone.at()) == stone.id
  )
  farthest =
    settled.max_by(stone => (stone.rest.x.abs() * 1000).to_int_clamped()) else panic("no hail")
  world.handle(:release(1))
  press_at(edit world, farthest.at())
  run_for(edit world, 6s)
  expect farthest.rest.x.abs() > 5.5 and world.bench.specimen()?.id == farthest.id
}

// Stone 1 flies at (0, 0.5), and stone 2 lies on the horizon. Each press is between them.
test "near the ground, a paused press that's on no stone goes to the nearest middle that may have it" {
  (lying_x, press, followed, fetched): (F32, Vec2, StoneId?, StoneId?) = each(
    (0, vec2(0, 0.27), 1, none),
    (0, vec2(0, 0.23), none, 2),
    (1.4, vec2(0.59, 0.5), 1, none),
    (1.4, vec2(0.61, 0.5), none, 2),
    (3, vec2(0.59, 0.5), 1, none),
    (3, vec2(0.61, 0.5), none, none),
  )
  var world = paused_with(vec2(0, 0.5), [vec2(lying_x, 0)])
  press_at(edit world, press)
  expect world.followed() == followed and world.watcher.errand == fetched
  expect world.is_paused == (fetched is none) and world.hand() is none
}

test "a press on bare ground reaches a lying stone that's within 1.5 km, and no farther" {
  (x, fetched): (F32, StoneId?) = each((1.49, 1), (1.51, none))
  var storm = Storm(1)
  lay_stone(edit storm, vec2(0, 0), 60_000)
  var world = world_of(storm)
  press_at(edit world, vec2(x, 0))
  expect world.watcher.errand == fetched and world.hand() is none
}

test "a paused click on bare ground, far from any stone, does nothing" with test_tabs {
  set_time_limit(5m)
  tab = open_desktop()
  tab.press("p")
  click_at(tab, vec2(30, 690))
  wait(5s)
  expect tab.is_visible("Resume") and summary(tab).starts_with("6.7 cm · 142.749 g")
}
