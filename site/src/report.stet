// All that the page's words and controls show of the world.
import shading { vec2 }
import ./bench/words
import ./chart { Chart }
import ./layout { Rect }
import ./rules/air
import ./rules/water { StoneId, Tally }
import ./storm/hail
import ./storm/updraft { meters_per_second }
import ./world { World }

pub data Reading {
  title: Text,
  // Only a followed stone has this, since any other is on the tray.
  whereabouts: Text?,
  summary: Text,
  ring_name: Text,
  ring_story: Text,
  moment: Int,
  last_moment: Int,
  duration: Text,
  // The page places the chart's labels by percentages, so this one is 100 high.
  chart: Chart,
}

pub data Slot { key id: StoneId, number: Int, width: Text, is_open: Bool, is_marked: Bool }

// The two lines are in pixels from the top of the window.
pub data Gauges {
  wind_speed: Int,
  heaviest_aloft: Size,
  has_been_steered: Bool,
  white_line: Int,
  freezing_line: Int,
}

pub data Report {
  reading: Reading?,
  tray: List<Slot>,
  gauges: Gauges,
  tally: Tally,
  is_paused: Bool,
  is_following: Bool,
}

pub fn Report.of(world: World) -> Report {
  claim result.tally.droplets + result.tally.ice + result.tally.rain == 30_000_000
  claim result.tally.droplets == world.storm.water.droplets.sum()
  claim result.tally.rain == world.storm.water.rain

  bench = world.bench
  Report {
    gauges: gauges_of(world),
    is_paused: world.is_paused,
    is_following: world.followed() is not none,
    tally: world.storm.water.tally(),
    reading: reading_of(world),
    tray: bench.tray.map(kept => Slot {
      id: kept.id,
      number: kept.number,
      width: words.width(kept.stone.mass),
      is_open: kept.id == bench.specimen()?.id,
      is_marked: kept.id == bench.marked,
    }),
  }
}

fn reading_of(world: World) -> Reading? {
  bench = world.bench
  specimen = try bench.specimen()
  ring = try bench.ring()
  Reading {
    title: words.title(specimen.stone.mass),
    whereabouts: if bench.shows_followed() {
      words.whereabouts(world.storm.has_landed(specimen.id))
    } else {
      none
    },
    summary: words.summary(specimen),
    ring_name: words.ring_name(specimen, ring),
    ring_story: words.ring_story(specimen, ring),
    moment: bench.moment(),
    last_moment: specimen.last_moment(),
    duration: words.duration(specimen),
    chart: Chart.of(specimen.stone, Rect { size: vec2(100, 100) }),
  }
}

fn gauges_of(world: World) -> Gauges {
  spec masses = world.storm.hail.aloft.map(flier => world.storm.water.stones[flier.id].mass)
  claim every mass in masses { mass <= result.heaviest_aloft }
  claim if masses.is_empty() {
    result.heaviest_aloft == 0
  } else {
    masses.has(result.heaviest_aloft)
  }

  storm = world.storm
  Gauges {
    wind_speed: (storm.updraft.strength * meters_per_second).round().to_int_clamped(),
    heaviest_aloft: storm.hail.aloft.map(flier => storm.water.stone(flier.id).mass).max() else 0,
    has_been_steered: world.has_been_steered,
    white_line: line_at(world, air.white_ice_height),
    freezing_line: line_at(world, air.freezing_height),
  }
}

fn line_at(world: World, height: air.Meters) -> Int {
  world.layout.to_window(hail.position_of(air.Place { east: 0, height })).y.to_int_clamped()
}
