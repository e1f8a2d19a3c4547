import shading { direction }
import ../rules/air { Meters, Place }

// A stone that starts as 1 mg at the first height, and sweeps up the given droplets at the others.
pub fn specimen_of(id: StoneId, first: Meters, later: [(Meters, Size)]) -> Specimen {
  var stone = Stone.pellet(Place { east: 0, height: first }, 1) else panic("it's too warm")
  for (height, droplets) in later { _ = stone.pass_through(Place { east: 0, height }, droplets) }
  Specimen(id, stone)
}

// Its mass is 1, 8, 27 and then 64 mg, so each of its four rings is a quarter of its radius.
pub fn four_rings() -> Specimen {
  specimen_of(1, 4000, [(7000, 3), (8000, 4), (5000, 19), (6500, 37), (2000, 50), (0, 0)])
}

test "a depth leads to the moment at which its ice froze, and so to its ring" {
  specimen = four_rings()
  depths: List<F32> = [0, 0.24, 0.26, 0.49, 0.51, 0.74, 0.76, 1, 1.2]
  expect depths.map(depth => specimen.moment_at(depth)) == [0, 0, 1, 2, 3, 3, 4, 4, 4]
  expect [0, 1, 2, 3, 4, 6].map(moment => specimen.stone.ring_at(moment)) == [0, 1, 1, 2, 3, 3]
  expect specimen.stretch(1).map(point => Int(point.place.height)) == [7000, 8000]
  expect specimen.edges(0).0 == 0 and specimen.edges(2).0.is_near(0.5, 1e-5)
  expect specimen.edges(2).1.is_near(0.75, 1e-5)
}

test "a trip is a real climb, and not a wobble" {
  expect four_rings().trips() == 2
  expect specimen_of(1, 5000, [(5150, 1), (4950, 1), (5200, 1), (0, 0)]).trips() == 0
  expect specimen_of(1, 5000, [(7000, 1), (6800, 1), (8000, 1), (0, 0)]).trips() == 1
}

test "the point that's drawn for a depth is at that depth, and inside the circle" (
  seed: u8,
  angle: u8,
  percent: u8,
) {
  (outline, depth) = (Outline { seed: F32(seed) }, F32(percent % 101) / 100)
  point = outline.point_at(depth, direction(F32(angle)))
  expect outline.depth_at(point).is_near(depth, 1e-3) and point.length() <= 1.0001
}
