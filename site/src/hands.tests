// Steering the core. The tests of real fingers on the page are in fingers.tests.
import shading { vec2 }
import ./storm/storm { Storm }
import ./world { World, press_at, run_for, world_of }

test "the core is held from a press in the sky until it's released" {
  var world = World(1)
  world.handle(:move(1, vec2(10, 10)))
  expect world.hand() is none

  press_at(edit world, vec2(0, 6))
  world.handle(:move(1, world.layout.to_window(vec2(3, 8))))
  run_for(edit world, 3s)
  expect (world.storm.updraft.core - vec2(3, 8)).length() < 0.01

  world.handle(:release(1))
  expect world.hand() is none
}

test "an arrow key moves the core and holds it for a moment, whatever the pointer does" {
  var world = World(1)
  before = world.storm.updraft.core
  for _ in 0..4 { world.handle(:nudge(vec2(1, 0))) }
  world.handle(:move(1, vec2(0, 0)))
  run_for(edit world, 2s)
  expect (world.storm.updraft.core - before - vec2(1.4, 0)).length() < 0.01

  run_for(edit world, 1s)
  expect world.hand() is none
}

type Finger = Int where 1 <= it <= 3
type Gesture = sky(Finger, i8) | ground(Finger) | drag(Finger, i8) | lift(Finger) | arrow

// A key has its way for 2.5 seconds, so the test waits for that before it looks.
test "the core is held for as long as any finger is down on it, and by the latest of them" (
  gestures: [Gesture; 8],
) {
  set_time_limit(2m)
  var world = world_of(Storm(1)), down = List<(Finger, F32)>()
  for gesture in gestures {
    match gesture {
      :sky(finger, x) => {
        world.handle(:press(finger, world.layout.to_window(vec2(F32(x), 6))))
        down.retain(one => one.0 != finger)
        down.push((finger, F32(x)))
      }
      :ground(finger) => {
        world.handle(:press(finger, world.layout.to_window(vec2(0, 0))))
        down.retain(one => one.0 != finger)
      }
      :drag(finger, x) => {
        world.handle(:move(finger, world.layout.to_window(vec2(F32(x), 6))))
        for edit one in down {
          if one.0 == finger { one.1 = F32(x) }
        }
      }
      :lift(finger) => {
        world.handle(:release(finger))
        down.retain(one => one.0 != finger)
      }
      :arrow => {
        world.handle(:nudge(vec2(1, 0)))
        run_for(edit world, 3s)
      }
    }

    expect world.hand().map(place => place.x.round()) == down.last()?.1
  }
}

test "a pause stops the storm but not the replay, and steering ends it" {
  var world = World(1)
  (time, moment) = (world.storm.time, world.bench.moment())
  world.handle(:toggle_pause)
  run_for(edit world, 1s)
  expect world.storm.time == time and world.bench.moment() > moment

  press_at(edit world, world.storm.updraft.core)
  run_for(edit world, 1s)
  expect world.storm.time > time
}
