import json
import shading { clamp, direction, vec2 }
import ../rules/air { Meters }
import ../storm/storm { harvest_with }
import ./words
import ./specimen { four_rings, specimen_of }

fn weighing(id: StoneId, mass: Size) -> Specimen { specimen_of(id, 5000, [(5000, mass), (0, 0)]) }

fn bench_with(take first: Specimen) -> Bench {
  var bench = Bench()
  _ = bench.receive(first)
  bench
}

fn run_for(edit bench: Bench, time: Duration) {
  for _ in 0..time.ms() / 100 { bench.step(0.1) }
}

test "a new stone is cut, and then its journey is replayed to the end" {
  var bench = bench_with(four_rings())
  run_for(edit bench, 1s)
  expect bench.ring() == 0 and bench.is_replaying() and 0 < bench.parting() < 1

  run_for(edit bench, 1s)
  expect bench.ring() == 3 and bench.moment() == 6 and not bench.is_replaying()
}

test "the ring under the pointer stays put, and a new stone doesn't interrupt its reader" {
  var bench = bench_with(four_rings())
  bench.point_at(four_rings().outline().point_at(0.6, vec2(0, 1)))
  run_for(edit bench, 20s)
  _ = bench.receive(weighing(2, 900))
  expect bench.specimen()?.id == 1 and bench.ring() == 2

  bench.point_away()
  run_for(edit bench, 6s)
  _ = bench.receive(weighing(3, 900))
  expect bench.specimen()?.id == 3
}

test "a stone that's opened under a resting pointer shows the ring that the pointer is on" {
  var bench = bench_with(weighing(2, 900))
  bench.point_at(four_rings().outline().point_at(0.6, vec2(0, 1)))
  _ = bench.receive(four_rings())
  bench.cut(1)
  run_for(edit bench, 3s)
  expect bench.specimen()?.id == 1 and bench.ring() == 2
}

test "opening another stone lets go of a ring that a key was holding" {
  var bench = bench_with(four_rings())
  bench.hold_ring()
  _ = bench.receive(weighing(2, 900))
  expect bench.specimen()?.id == 1

  bench.cut(2)
  run_for(edit bench, 2s)
  expect bench.specimen()?.id == 2 and not bench.is_replaying()
}

type Touch = point(u8) | leave | open(Bool) | wait(u8)

// Each of the first stone's rings is a quarter of its radius, and each of the second's is a half.
test "while the pointer is on the face, the ring under it is the one that's named" (
  touches: [Touch; 10],
) {
  var bench = bench_with(four_rings()), pointer: Vec2? = none
  _ = bench.receive(specimen_of(2, 4000, [(7000, 7), (0, 0)]))
  for touch in touches {
    match touch {
      :point(far) => {
        pointer = vec2(0, F32(far) / 400)
        bench.point_at(vec2(0, F32(far) / 400))
      }
      :leave => {
        pointer = none
        bench.point_away()
      }
      :open(is_first) => bench.cut(if is_first { 1 } else { 2 })
      :wait(tenths) => run_for(edit bench, 100ms * Int(tenths))
    }

    if pointer is some(offset) and bench.specimen() is some(open) {
      rings = F32(open.stone.layers.size)
      expect bench.ring() == (open.outline().depth_at(offset) * rings).to_int_clamped()
    }
  }
}

test "turning through the rings stops at the center and at the surface" {
  var bench = bench_with(four_rings()), seen = List<Int?>()
  for count in [-1, 1, 1, 1, 1, -1] {
    bench.turn_rings(count)
    seen.push(bench.ring())
  }

  expect seen == [0, 1, 2, 3, 3, 2]
}

test "turning to the outermost ring points to where it froze, and not to the fall that followed" {
  var bench = bench_with(four_rings())
  bench.turn_rings(3)
  expect bench.tray[0].stone.path[bench.moment()].place.height == 6500
}

test "every ring of a real stone can be pointed at, and is then the one that's named" {
  for id, stone in harvest_with(vec2(0, F32(each(4, 6, 9)))) {
    var bench = bench_with(Specimen(id, stone)), buried = 0
    outline = Specimen(id, stone).outline()
    for ring, layer in stone.layers {
      // Half of the ring's ice lies deeper than this.
      depth = F32(((F64(buried) + F64(layer.mass) / 2.0) / F64(stone.mass)).cbrt())
      bench.point_at(outline.point_at(depth, direction(F32(ring))))
      expect bench.ring() == ring and stone.path[bench.moment()].place.ice() == layer.ice
      buried += layer.mass
    }
  }
}

test "turning reaches each ring, even one that's a single milligram and far thinner than a pixel" {
  var bench = bench_with(specimen_of(1, 4000, [
    (4000, 500_000), (6000, 1), (5999, 1), (6000, 1), (4000, 9000), (0, 0),
  ]))
  for ring in 1..5 {
    bench.turn_rings(1)
    (inner, outer) = bench.tray[0].edges(ring)
    expect bench.ring() == ring and inner < outer
  }
}

test "a full tray gives up its lightest stone, but never the one being read" {
  var bench = bench_with(weighing(1, 10))
  bench.point_at(vec2(0.5, 0))
  for (id, mass) in [(2, 500), (3, 200), (4, 400), (5, 300)] {
    expect bench.receive(weighing(id, mass)) is none
  }

  expect bench.receive(weighing(6, 20)) == 3
  expect bench.tray.map(kept => kept.id) == [1, 2, 4, 5, 6]
}

// With only three masses, there are often ties.
data Arrival { mass: Weight, is_reading: Bool }
type Weight = Size where 1 <= it <= 3

test "the tray fills to five, and then gives up the lightest, or the oldest of those" (
  arrivals: [Arrival; 12],
) {
  var bench = Bench(), kept = List<(Size, StoneId)>(), open: StoneId? = none
  for id, arrival in arrivals {
    if arrival.is_reading { bench.show_moment(0) } else { bench.stop_reading() }
    if not arrival.is_reading or open is none { open = id }
    spare = if kept.size < 5 { none } else { kept.sorted().first_where(one => one.1 != open)?.1 }
    kept.retain(one => one.1 != spare)
    kept.push((arrival.mass, id))

    expect bench.receive(weighing(id, arrival.mass)) == spare
    expect bench.tray.map(one => one.id) == kept.map(one => one.1) and bench.specimen()?.id == open
    expect bench.heaviest() - 1 == arrivals[..id + 1].map(one => one.mass).max()
  }
}

test "an empty bench ignores its controls" {
  var bench = Bench()
  bench.point_at(vec2(0.5, 0))
  bench.turn_rings(1)
  bench.hold_ring()
  bench.show_moment(9)
  bench.cut(4)
  bench.step(0.1)
  expect bench.ring() is none and not bench.is_being_read()
}

// A pellet from 5 km, after the first few moments of a journey that crosses 6 km three times.
fn pellet_after(moments: Int) -> Specimen {
  journey: List<(Meters, Size)> = [
    (5600, 7), (6200, 9), (7000, 10), (5800, 17), (5200, 20), (6100, 30), (6900, 906), (0, 0),
  ]
  specimen_of(9, 5000, journey[..moments])
}

fn ring_named(bench: Bench) -> Text {
  (some(open), some(ring)) = (bench.specimen(), bench.ring()) else return "none"
  words.ring_name(open, ring)
}

test "a followed stone's newest ring is named, and one that a key holds stays as the stone grows" {
  var bench = Bench()
  bench.follow(pellet_after(0))
  expect ring_named(bench) == "Ring 1 of 1: clear ice" and bench.parting() == 1
  bench.grow(pellet_after(2))
  expect ring_named(bench) == "Ring 2 of 2: white ice"
  bench.grow(pellet_after(5))
  expect ring_named(bench) == "Ring 3 of 3: clear ice"

  bench.turn_rings(-1)
  bench.hold_ring()
  run_for(edit bench, 20s)
  bench.grow(pellet_after(6))
  expect ring_named(bench) == "Ring 2 of 4: white ice"

  bench.point_away()
  run_for(edit bench, 5.2s)
  expect ring_named(bench) == "Ring 4 of 4: white ice" and not bench.is_in_use()

  // The rings that were buried aloft read the same on the tray.
  aloft = copy (bench.specimen() else panic("it's being followed"))
  _ = bench.receive(pellet_after(8))
  expect bench.followed is none and bench.specimen()?.id == 9
  for ring in 0..3 {
    expect words.ring_story(bench.tray[0], ring) == words.ring_story(aloft, ring)
    expect bench.tray[0].stretch(ring) == aloft.stretch(ring)
  }
}

// Of 64 mg, a depth of 0.42 has 4.7 mg under it. Of 1,000 mg, it has 74.
test "a pointer that rests on a growing stone names whichever ring is under it" {
  var bench = bench_with(four_rings())
  bench.point_at(pellet_after(0).outline().point_at(0.42, vec2(0, 1)))
  bench.follow(pellet_after(5))
  expect ring_named(bench) == "Ring 1 of 3: clear ice"

  bench.grow(pellet_after(7))
  expect ring_named(bench) == "Ring 4 of 4: white ice" and bench.moment() == 6
}

test "a stone that's opened has the bench while it's in use, but one that she finds never does" {
  var bench = bench_with(four_rings())
  bench.hold_ring()
  bench.follow(pellet_after(1))
  _ = bench.receive(weighing(2, 900))
  expect bench.specimen()?.id == 9 and bench.open_slot() is none and not bench.is_in_use()

  bench.cut(1)
  run_for(edit bench, 6s)
  bench.grow(pellet_after(3))
  expect bench.specimen()?.id == 1

  run_for(edit bench, 1s)
  expect bench.specimen()?.id == 9 and ring_named(bench) == "Ring 2 of 2: white ice"
}

test "when following stops, the bench goes back to the tray, and a stone that's in use stays" {
  var bench = Bench()
  bench.follow(pellet_after(7))
  bench.point_at(vec2(0.5, 0))
  bench.stop_following()
  expect bench.specimen() is none and not bench.is_in_use()

  bench.follow(pellet_after(7))
  for id in [1, 2] { _ = bench.receive(weighing(id, 900)) }
  bench.hold_ring()
  bench.stop_following()
  expect bench.specimen()?.id == 2 and not bench.is_in_use()

  bench.follow(pellet_after(7))
  bench.cut(1)
  bench.stop_following()
  expect bench.specimen()?.id == 1 and bench.is_in_use()
}

fn follow_in(edit bench: Bench, id: StoneId, mass: Size) -> StoneId? {
  bench.follow(weighing(id, mass))
  bench.receive(weighing(id, mass))
}

// Each stone's id is its weight in grams.
test "the marked stone stays however light it is, until the next followed stone takes the mark" {
  var bench = Bench()
  _ = follow_in(edit bench, 5, 5000)
  for grams in [300, 250, 200, 150] { _ = bench.receive(weighing(grams, grams * 1000)) }

  var in_use = copy bench
  in_use.cut(150)
  expect in_use.receive(weighing(100, 100_000)) == 200

  expect bench.receive(weighing(100, 100_000)) == 150 and bench.marked == 5
  expect follow_in(edit bench, 8, 8000) == 5 and bench.marked == 8
}

data Delivery { mass: Weight, is_followed: Bool, opens: u8? }

test "room is made by the lightest stone that isn't new, open or marked" (
  deliveries: [Delivery; 12],
) {
  var bench = Bench(), kept = List<(Size, StoneId)>(), marked: StoneId? = none
  for id, delivery in deliveries {
    bench.stop_reading()
    if delivery.is_followed {
      bench.follow(weighing(id, delivery.mass))
      marked = id
    }

    open = if kept.is_empty() { none } else { delivery.opens.map(k => kept[Int(k) % kept.size].1) }
    if open is some(chosen) { bench.cut(chosen) }
    free = kept.filter(one => one.1 != open and one.1 != marked)
    spare = if kept.size < 5 { none } else { free.sorted().first()?.1 }
    kept.retain(one => one.1 != spare)
    kept.push((delivery.mass, id))

    expect bench.receive(weighing(id, delivery.mass)) == spare and bench.marked == marked
    expect bench.tray.map(one => one.id) == kept.map(one => one.1)
  }
}

test "a pointer that's held on a growing stone's chart names whichever ring is under it" {
  var bench = Bench()
  bench.follow(pellet_after(2))
  bench.drag_chart(0)
  expect not bench.is_being_read()

  bench.hold_chart(0)
  bench.drag_chart(0.55)
  bench.grow(pellet_after(4))
  expect ring_named(bench) == "Ring 2 of 3: white ice"
  bench.grow(pellet_after(7))
  expect ring_named(bench) == "Ring 3 of 4: clear ice"
}

// A pointer can be dragged past either end.
test "wherever a pointer is held or dragged on the chart, the nearest moment is shown" (
  percents: [i8; 4],
) {
  var bench = bench_with(four_rings())
  for k, percent in percents {
    share = F32(percent) / 100
    if k == 0 { bench.hold_chart(share) } else { bench.drag_chart(share) }
    run_for(edit bench, 2s)
    expect (bench.playhead() - clamp(share, 0, 1) * F32(four_rings().last_moment())).abs() <= 0.501
  }
}

fn reloaded(bench: Bench) -> Bench {
  text = json.encode(SavedTray.of(bench))
  Bench.from_saved(json.try_decode<SavedTray>(text) else panic("it was just written"), 0)
}

test "a real stone that comes back, once or twice, has the same ice, path and face" {
  for id, stone in harvest_with(vec2(0, 6)) {
    var bench = bench_with(Specimen(id, stone))
    before = copy bench.tray[0]
    for _ in 0..2 {
      bench = reloaded(bench)
      back = bench.tray[0]
      expect back.id < 0 and back.number == id and back.stone == stone
      expect back.outline() == before.outline() and back.depths == before.depths
    }
  }
}

// The stones' numbers, each with whether it's marked.
fn looks_of(bench: Bench) -> List<(Int, Bool)> {
  bench.tray.map(kept => (kept.number, kept.id == bench.marked))
}

// Within a visit, stones don't arrive in the order of their ages, which is what settles a tie.
test "a tray that's reloaded keeps and gives up the same stones as one that isn't" (
  visits: [[(Delivery, u8); 4]; 4],
) {
  var benches = [Bench(), Bench()]
  for visit, deliveries in visits {
    benches[1] = reloaded(benches[1])
    for k, (delivery, age) in deliveries {
      id = visit * 10_000 + Int(age) * 10 + k
      for edit bench in benches {
        bench.stop_reading()
        if delivery.is_followed { bench.follow(weighing(id, delivery.mass)) }
        if delivery.opens is some(slot) and not bench.tray.is_empty() {
          bench.cut(bench.tray[Int(slot) % bench.tray.size].id)
        }

        _ = bench.receive(weighing(id, delivery.mass))
      }

      expect looks_of(benches[1]) == looks_of(benches[0])
    }
  }
}
