// The picture of the storm.
import test_tabs { BrowserTab, wait }
import ./browsing {
  brightness, color_near, color_of, draw_frame, frame, is_amber, is_blue_sky, is_ice_blue, is_white,
  layout_of, open_storm, point_at, twin_after,
}
import ./storm/hail
import ./storm/storm { Storm }
import ./world { World, run_as_page }

with test_tabs

// Opening the page and drawing it are slow, so one picture serves for all of these.
test "the first screen shows the cloud, the land, the hail and the watcher" {
  set_time_limit(5m)
  tab = open_storm()
  draw_frame(tab)
  twin = twin_after(1)
  expect_cloud(tab)
  expect_land(tab)
  expect_hail(tab, twin.storm)
  expect_trail(tab, twin.storm)
  expect_air(tab, twin.storm)
  expect_watcher(tab, twin.watcher.pose.at)
}

// The cloud stands in a blue sky, with a sunlit flank and a dark base.
fn expect_cloud(tab: BrowserTab) {
  expect is_blue_sky(color_near(tab, vec2(7, 7.5)))
  expect color_near(tab, vec2(-3.2, 8.5)).r > 150
  expect brightness(color_near(tab, vec2(4, 2.5))) < 80
}

// There's a field, a pond and a barn, and it's gloomy under the cloud.
fn expect_land(tab: BrowserTab) {
  (field, pond) = (color_near(tab, vec2(-7, -0.8)), color_near(tab, vec2(4.6, -1.05)))
  expect field.g > field.b + 20 and pond.b > pond.g + 10
  expect brightness(color_near(tab, vec2(-4.75, 0.55))) < 40
  expect brightness(color_near(tab, vec2(3.5, 1.1)))
    < brightness(color_near(tab, vec2(-7.5, 1.1))) - 40
}

// Hail is white high up and blue lower down, circles an amber ring, and lies on the ground.
fn expect_hail(tab: BrowserTab, storm: Storm) {
  large = storm.hail.aloft.filter(flier => storm.water.stone(flier.id).mass > 3000)
  (high, low) = (large.filter(one => one.at.y > 6.3), large.filter(one => 3 < one.at.y < 5.7))
  expect high.size >= 2 and high.all(flier => is_white(color_near(tab, flier.at)))
  expect low.size >= 2 and low.all(flier => color_near(tab, flier.at).b > 200)
  expect low.count(flier => is_ice_blue(color_near(tab, flier.at))) > low.size / 2
  expect [14, 15, 16, 17, 18].any(k => {
    is_amber(color_near(tab, storm.updraft.core + vec2(F32(k) / 36, 0)))
  })

  lying = storm.fallen.filter(stone => 2 < stone.age < stone.lifetime - 3)
  expect lying.size >= 2 and lying.all(stone => brightness(color_near(tab, stone.at())) > 130)
}

// The heaviest stone in the clear ice leaves a blue trail along its latest waypoints.
fn expect_trail(tab: BrowserTab, storm: Storm) {
  low = storm.hail.aloft.filter(flier => 3 < flier.at.y < 5)
  heaviest = low.max_by(flier => storm.water.stone(flier.id).mass) else panic("none is that low")
  path = storm.water.stone(heaviest.id).path
  expect is_ice_blue(color_near(tab, hail.position_of(path[path.size - 9].place)))
}

// The brightness of a row of points, a pixel or so apart.
fn row_from(tab: BrowserTab, start: Vec2) -> List<Int> {
  first = layout_of(tab).to_window(start)
  List.filled_by(24, k => brightness(color_of(tab, first + vec2(F32(k) * 1.3, 0))))
}

fn contrast(row: [Int]) -> Int { (row.max() else 0) - (row.min() else 0) }

fn roughness(row: [Int]) -> Int {
  List.filled_by(row.size - 1, k => (row[k + 1] - row[k]).abs()).sum()
}

// Open sky is smooth, but there are dashes at the two heights, streaks in the core and in the rain,
// and a low sun.
fn expect_air(tab: BrowserTab, storm: Storm) {
  expect contrast(row_from(tab, vec2(7, 7))) < 6
  expect contrast(row_from(tab, vec2(7, 6))) > 15
  expect contrast(row_from(tab, vec2(4, 3))) > 15
  expect roughness(row_from(tab, storm.updraft.core + vec2(-0.4, 2.6))) > 100
  expect contrast(row_from(tab, vec2(3, 1.2))) > 10
  expect brightness(color_near(tab, vec2(-8.3, 1.05))) > 230
}

// She wears a yellow coat, and carries a red umbrella.
fn expect_watcher(tab: BrowserTab, feet: Vec2) {
  coat = color_near(tab, feet + vec2(-0.08, 0.5))
  umbrella = color_near(tab, feet + vec2(0, 1.33))
  expect coat.r > 170 and coat.g > 120 and coat.b < 80
  expect umbrella.r > 150 and umbrella.g < 80
}

test "the cloud's tower follows a drag" {
  set_time_limit(5m)
  tab = open_storm()
  point_at(tab, layout_of(tab).to_window(vec2(0, 6)))
  tab.pointer_down()
  point_at(tab, layout_of(tab).to_window(vec2(5, 6)))
  wait(5s)
  draw_frame(tab)
  expect not is_blue_sky(color_near(tab, vec2(7, 7.5)))
  expect is_blue_sky(color_near(tab, vec2(-3, 7.5)))
}

test "lightning strikes, except for someone who has asked for less motion" {
  set_time_limit(5m)
  (frames, twin) = first_strike()
  tab = open_storm()
  wait(frame * frames)

  // The pause holds the bolt, so that it can be looked for twice.
  tab.press("p")
  draw_frame(tab)
  channel = twin.storm.lightning.sparks.filter(spark => spark.weight == 1 and spark.to.y < 1.6)
  lit = channel.count(spark => brightness(color_near(tab, spark.from.mix(spark.to, 0.5))) > 200)
  expect channel.size > 3 and lit == channel.size

  tab.set_reduced_motion(true)
  draw_frame(tab)
  expect channel.all(spark => brightness(color_near(tab, spark.from.mix(spark.to, 0.5))) < 150)
}

fn first_strike() -> (Int, World) {
  var twin = twin_after(0), frames = 0
  while twin.storm.lightning.flash() < 0.5 {
    run_as_page(edit twin, frame)
    frames += 1
  }

  (frames, twin)
}
