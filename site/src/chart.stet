// The scale of a stone's chart of height against time, which its lines and its labels share.
import shading { Vec2, vec2 }
import ./layout { Rect }
import ./rules/air
import ./rules/stone { Stone }

// The top of the chart stands for this many meters, unless the stone went higher.
const usual_ceiling = 10_500

// The ground, and the two heights at which the ice changes.
pub table Guide | height: air.Meters   | label: Str {
  ground        | 0                    | "ground"
  freezing      | air.freezing_height  | "3 km"
  white_ice     | air.white_ice_height | "6 km"
}

// The top of the `box` stands for the height `ceiling`.
pub data Chart { box: Rect, ceiling: air.Meters }

pub fn Chart.of(stone: Stone, box: Rect) -> Chart {
  claim every point in stone.path { point.place.height <= result.ceiling }
  claim result.ceiling == usual_ceiling
    or any point in stone.path { point.place.height == result.ceiling }

  highest = stone.path.map(point => point.place.height).max() else 0
  Chart { box, ceiling: max(highest, usual_ceiling) }
}

pub fn Chart.points(self, stone: Stone) -> List<Vec2> {
  List.filled_by(stone.path.size, moment => {
    progress = F32(moment) / F32(max(stone.path.size - 1, 1))
    vec2(@box.at.x + @box.size.x * progress, @y_of(stone.path[moment].place.height))
  })
}

pub fn Chart.y_of(self, height: air.Meters) -> F32 {
  @box.at.y + @box.size.y * (1 - F32(height) / F32(@ceiling))
}
