import ../bench/specimen { specimen_of }
import ../rules/air
import ../storm/storm { harvest_with }

// The chart of a stone that goes from 6 km up to a peak, and down through 3 km to the ground.
fn expect_chart(peak: air.Meters, pixels_high: F32, wanted: [F32; 4]) {
  stone = specimen_of(1, 6000, [(peak, 1), (3000, 1), (0, 0)]).stone
  chart = Chart.of(stone, Rect { at: vec2(600, 300), size: vec2(300, pixels_high) })
  for moment, point in chart.points(stone) {
    expect (point - vec2(600 + F32(moment) * 100, wanted[moment])).length() < 0.01
  }

  for k, guide in guides(chart) { expect guide.from.y.is_near(wanted[[3, 2, 0][k]], 0.01) }
}

test "the chart and its guides reach up to 10.5 km, or to the top of a higher path" {
  expect_chart(9000, 105, [345, 315, 375, 405])
  expect_chart(12_200, 122, [362, 300, 392, 422])
}

test "the whole path of a stone from the highest core fits in the chart" {
  stones = harvest_with(vec2(0, 9.5))
  expect stones.any(stone => stone.path.any(point => point.place.height > 11_500))
  for stone in stones {
    points = Chart.of(stone, Rect { at: vec2(600, 300), size: vec2(300, 88) }).points(stone)
    expect points.size == stone.path.size
    expect points.all(point => 600 <= point.x <= 900 and 300 <= point.y <= 388)
  }
}

test "the pointer line runs from end to end, but for a gap at each block of words" {
  words = [
    Rect { at: vec2(0, 101), size: vec2(50, 38) },
    Rect { at: vec2(60, 0), size: vec2(50, 400) },
  ]
  pieces = pointer_line(vec2(20, 400), vec2(20, 0), words, 1)
  for y in 0..400 {
    is_drawn = pieces.any(piece => piece.to.y <= F32(y) + 0.5 <= piece.from.y)
    expect is_drawn == not (100 <= y < 140)
  }
}
