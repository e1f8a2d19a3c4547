// A cloud in which only one puff has droplets, after a stone of a gram has swept for a beat at this
// offset from that puff. Returns what the stone gained, and what the puff lost.
fn sweep_beside_puff(offset: Vec2, droplets: u16) -> (Int, Int) {
  var water = Water(), dice = Dice(1)
  cloud = Cloud(edit water, edit dice)
  wet = cloud.puffs.find_where(puff => 5 < puff.at.y < 7) else panic("the tower is that tall")
  at = cloud.puffs[wet].at + offset
  id = water.freeze_pellet(wet, place_of(at), 1000) else panic("it's cold enough")
  for puff in 0..puff_count { _ = water.shed(puff, water.droplets[puff]) }
  water.lift(wet, droplets)

  Hail { aloft: [Flier { id, at }] }.sweep(edit water, cloud, 0.1)
  (water.stone(id).mass - 1000, Int(droplets) - water.droplets[wet])
}

// The stone is 1.285 cm across and falls 0.0907 km in a beat. The middle of one full puff is a
// sixth of typical cloud, so it widens by 0.00106 cm, which is 2.5 mg, and that's rounded up.
test "a stone takes droplets from the puff that it's in, and more where they're thicker" {
  expect sweep_beside_puff(vec2(0, 0), 22_000) == (3, 3)
  expect sweep_beside_puff(vec2(0, 0), 44_000) == (5, 5)
  expect sweep_beside_puff(vec2(0.6, -0.6), 44_000) == (2, 2)
}

test "a stone gains nothing in a dry puff, or beside a wet one" {
  expect sweep_beside_puff(vec2(0, 0), 0) == (0, 0)
  expect sweep_beside_puff(vec2(0.72, -0.72), 44_000) == (0, 0)
}

pub fn hail_of(take aloft: List<Flier>) -> Hail { Hail { aloft } }

test "the nearest stone is the nearest in a straight line, and on a tie the older" {
  hail = hail_of([
    Flier { id: 7, at: vec2(1, 6) },
    Flier { id: 3, at: vec2(0, 5) },
    Flier { id: 9, at: vec2(-1, 6) },
    Flier { id: 1, at: vec2(0.8, 6.8) },
  ])
  expect hail.nearest(vec2(0, 6))?.id == 3
  expect hail.nearest(vec2(-0.002, 6))?.id == 9
  expect hail.nearest(vec2(0, 6.3))?.id == 1
  expect Hail().nearest(vec2(0, 6)) is none
}
