// All that the page's words and controls show of the world.
import ./bench/bench { Bench }
import ./bench/words
import ./rules/water { StoneId }
import ./world { World }

pub data Reading {
  title: Text,
  summary: Text,
  ring_name: Text,
  ring_story: Text,
  moment: Int,
  last_moment: Int,
}

pub data Slot { key id: StoneId, width: Text, is_open: Bool }

pub data Report { reading: Reading?, tray: List<Slot> }

pub fn Report.of(world: World) -> Report {
  bench = world.bench
  Report {
    reading: reading_of(bench),
    tray: bench.tray.map(kept => Slot {
      id: kept.id,
      width: words.width(kept.stone.mass),
      is_open: kept.id == bench.specimen()?.id,
    }),
  }
}

fn reading_of(bench: Bench) -> Reading? {
  specimen = try bench.specimen()
  ring = try bench.ring()
  Reading {
    title: words.title(specimen.stone.mass),
    summary: words.summary(specimen),
    ring_name: words.ring_name(specimen, ring),
    ring_story: words.ring_story(specimen, ring),
    moment: bench.moment(),
    last_moment: specimen.last_moment(),
  }
}
