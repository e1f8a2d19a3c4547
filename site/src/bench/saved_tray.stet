// What the browser remembers of the tray, from one visit to the next.
import json { Json }
import ../rules/stone { Stone }
import ../rules/water { StoneId }
import ./bench { Bench }
import ./specimen { Specimen }

// The `id` is the one that it had in the visit that saved it.
pub data SavedStone { id: StoneId, number: Int, stone: Stone }

// Text that would break these claims, or those of a Stone, can't be read.
pub type SavedTray { pub readonly stones: List<SavedStone>, pub readonly marked: StoneId? }
  claim @stones.size <= 5
  // allow(slow-guard): there are at most five.
  claim every later in 0..@stones.size {
    every earlier in 0..later { @stones[earlier].id != @stones[later].id }
  }

  claim if @marked is some(id) { @stones.any(saved => saved.id == id) }

pub SavedTray is Json { is_saved = true }

pub proof fn reads_back(saved: SavedTray) {
  claim json.try_decode<SavedTray>(json.encode(saved)) == saved
}

// The bench has the same stones in the same order, and agrees about which is marked and which of
// any two is the older. Only their ids may differ.
pub spec fn SavedTray.describes(self, bench: Bench) -> Bool {
  bench.tray.size == @stones.size and every k in 0..@stones.size {
    bench.tray[k].stone == @stones[k].stone
      and bench.tray[k].number == @stones[k].number
      and (bench.tray[k].id == bench.marked) == (@stones[k].id == @marked)
      and every other in 0..@stones.size {
        (bench.tray[k].id < bench.tray[other].id) == (@stones[k].id < @stones[other].id)
      }
  }
}

pub fn SavedTray.of(bench: Bench) -> SavedTray {
  claim result.describes(bench)

  SavedTray {
    stones: bench.tray.map(kept => SavedStone {
      id: kept.id,
      number: kept.number,
      stone: kept.stone,
    }),
    marked: bench.marked,
  }
}

// Every storm gives out the same ids, so a stone that comes back needs a new one. Those keep their
// order, since that says which of two stones is the older.
pub fn SavedTray.new_id(self, id: StoneId, below: StoneId) -> StoneId {
  below - @stones.count(saved => saved.id >= id)
}

pub fn SavedTray.specimens(self, below: StoneId) -> List<Specimen> {
  @stones.map(saved => Specimen.numbered(@new_id(saved.id, below), saved.number, saved.stone))
}
