// A stone that has been cut in half, and what can be read from its face.
// A `depth` runs from 0.0 at the stone's center to 1.0 at its surface, and a `moment` is a position
// in its path.
import shading { Vec2, noise, sqrt, vec2 }
import ../rules/stone { Layer, Stone, Waypoint }
import ../rules/water { StoneId }

// `number` is the id that it had in the storm that grew it, which names it and shapes its face in
// every later visit too. `depths` says where the stone's surface was at each moment.
pub type Specimen {
  pub readonly id: StoneId,
  pub readonly number: Int,
  pub readonly stone: Stone,
  pub readonly depths: List<F32>,
}
  claim @depths.size == @stone.path.size

pub fn Specimen.new(id: StoneId, take stone: Stone) -> Specimen {
  claim result.id == id and identical(result.stone, old stone)

  Specimen.numbered(id, id, stone)
}

pub fn Specimen.numbered(id: StoneId, number: Int, take stone: Stone) -> Specimen {
  claim result.id == id and result.number == number and identical(result.stone, old stone)

  var depths = List<F32>(), mass = 0
  for point in stone.path {
    mass += point.frozen
    depths.push((F32(mass) / F32(stone.mass)).cbrt())
  }

  Specimen { id, number, stone, depths }
}

pub fn Specimen.last_moment(self) -> Int { @depths.size - 1 }

// When the ice at this depth froze.
pub fn Specimen.moment_at(self, depth: F32) -> Int {
  @depths.partition_point(surface => surface < min(depth, 1))
}

// The stretch of the path along which a ring formed.
pub fn Specimen.stretch(self, ring: Int) -> [Waypoint] {
  layer = @stone.layers[ring]
  @stone.path[layer.from..layer.to]
}

// The depths of a ring's inner and outer edges.
pub fn Specimen.edges(self, ring: Int) -> (F32, F32) {
  layer = @stone.layers[ring]
  (if layer.from == 0 { 0 } else { @depths[layer.from - 1] }, @depths[layer.to - 1])
}

// A climb this high, after a fall as far, counts as being caught again.
const trip_meters = 300

// How many times the stone was carried up.
pub fn Specimen.trips(self) -> Int {
  var trips = 0, is_climbing = false, turning_point: Int = @stone.path[0].place.height
  for point in @stone.path {
    rise = point.place.height - turning_point
    if (rise > 0) == is_climbing {
      turning_point = point.place.height
    } else if rise.abs() >= trip_meters {
      (is_climbing, turning_point) = (not is_climbing, point.place.height)
      if is_climbing { trips += 1 }
    }
  }

  trips
}

// The shape of a cut face, which fits in a circle of radius 1.0. Its rings start round, and grow
// knobs toward the surface. The shader and the pointer share this, so they agree about each ring.
pub data Outline { seed: F32 }

pub fn Specimen.outline(self) -> Outline { Outline { seed: F32(@number % 251) * 3.7 } }

pub fn Outline.depth_at(self, offset: Vec2) -> F32 {
  offset.length() * (1 + offset.length() * @hollow(offset.normalize_or_zero()))
}

// The point at this depth in a direction, which is the reverse of depth_at.
pub fn Outline.point_at(self, depth: F32, toward: Vec2) -> Vec2 {
  toward * (2 * depth / (1 + sqrt(1 + 4 * @hollow(toward) * depth)))
}

fn Outline.hollow(self, toward: Vec2) -> F32 {
  shifted = vec2(@seed, 5)
  knobs = 1 - (noise(toward * 2.6 + shifted) * 2 - 1).abs()
  noise(toward * 0.9 - shifted) * 0.2 + knobs * knobs * 0.1
}
