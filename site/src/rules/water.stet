// All of the storm's water, counted in whole milligrams. It's in droplets, in hailstones or in
// fallen rain, and other modules can only move it between those through the methods here.
import ./air { Place }
import ./stone { Milligrams, Stone, Waypoint, has_grown_from }

pub const total = 30_000_000

// The cloud is made of this many puffs, and each holds its own droplets.
pub const puff_count = 720

pub type PuffId = Int where 0 <= it < puff_count
pub type StoneId = Int

pub type Water {
  pub readonly droplets: List<Milligrams>,
  pub readonly stones: Map<StoneId, Stone> = Map(),
  pub readonly rain: Milligrams,
  // New stones' ids count upward, and those of stones from an earlier storm count downward.
  pub readonly least_id: StoneId = 0,
  next_id: StoneId = 1,
} where droplets.size == puff_count
  claim @droplets.sum() + @stones.values().sum(stone => stone.mass) + @rain == total
  claim @least_id <= @next_id and every id, _ in @stones { @least_id <= id < @next_id }

  // Whatever happens to the water, a stone that's still there has kept its path and its layers.
  claim every method {
    every id, before in old @stones {
      if @stones.get(id) is some(now) { has_grown_from(now, before) }
    }
  }

  // An id is never used twice, so a stone can't melt and come back with another past.
  claim every method {
    @next_id >= old @next_id and @least_id <= old @least_id and every id, _ in @stones {
      (old @stones).has(id) or id >= old @next_id or id < old @least_id
    }
  }

pub fn Water.new() -> Water { Water { droplets: List.filled(puff_count, 0), rain: total } }

// The three figures that the page shows.
pub data Tally { droplets: Int, ice: Int, rain: Int }

pub fn Water.tally(self) -> Tally {
  claim result.droplets + result.ice + result.rain == total
  claim result.droplets == @droplets.sum() and result.rain == @rain
  claim result.ice == @stones.values().sum(stone => stone.mass)

  ice = @stones.map((_, stone) => stone.mass).sum()
  Tally { droplets: @droplets.sum(), ice, rain: @rain }
}

// Asking for a stone that has melted would stop the page, so each caller of this, and of sweep and
// melt, has to prove that its stone is still there.
pub fn Water.stone(self, id: StoneId) -> read Stone {
  proved require @stones.has(id)
  claim never panics

  @stones.get(id) else panic("stone {id} has melted")
}

// Fallen rain evaporates, and condenses in a puff.
pub fn Water.lift(edit self, puff: PuffId, wanted: Milligrams) {
  claim @droplets[puff] == old @droplets[puff] + min(wanted, old @rain)
  claim @rain == old @rain - min(wanted, old @rain)
  claim differ_only_at(puff, @droplets, old @droplets) and identical(@stones, old @stones)

  amount = min(wanted, @rain)
  @rain -= amount
  @droplets[puff] += amount
}

// A puff's droplets fall as rain. Returns how much fell.
pub fn Water.shed(edit self, puff: PuffId, wanted: Milligrams) -> Milligrams {
  claim result == min(wanted, old @droplets[puff])
  claim @droplets[puff] == old @droplets[puff] - result and @rain == old @rain + result
  claim differ_only_at(puff, @droplets, old @droplets) and identical(@stones, old @stones)

  amount = min(wanted, @droplets[puff])
  @droplets[puff] -= amount
  @rain += amount
  amount
}

// Some of a puff's droplets freeze into a new stone, if it has enough and the air is cold enough.
pub fn Water.freeze_pellet(edit self, puff: PuffId, place: Place, mass: Milligrams) -> StoneId? {
  claim (result is not none) == (0 < mass <= old @droplets[puff] and place.celsius() <= 0)
  claim if result is some(id) {
    not (old @stones).has(id)
      and @stones.get(id) is some(stone)
      and stone.mass == mass
      and stone.path == [Waypoint { place, frozen: mass }]
      and @droplets[puff] == old @droplets[puff] - mass
  } else {
    identical(self, old self)
  }

  claim differ_only_at(puff, @droplets, old @droplets)
  claim every other: StoneId {
    other == result or @stones.get(other) == (old @stones).get(other)
  }

  if mass > @droplets[puff] { return none }
  @stones[@next_id] = try Stone.pellet(place, mass)
  @droplets[puff] -= mass
  @next_id += 1
  @next_id - 1
}

// A stone moves on to a place, and sweeps up what it can of the droplets that it wants from a puff.
pub fn Water.sweep(edit self, id: StoneId, place: Place, puff: PuffId, wanted: Milligrams) {
  proved require @stones.has(id)
  claim never panics
  spec frozen = if place.celsius() <= 0 { min(wanted, old @droplets[puff]) } else { 0 }
  claim @droplets[puff] == old @droplets[puff] - frozen and @rain == old @rain
  claim if (old @stones).get(id) is some(before) {
    @stones.get(id) is some(now) and now.path == before.path + [Waypoint { place, frozen }]
  }

  claim differ_only_at(puff, @droplets, old @droplets)
  claim every other: StoneId {
    other == id or @stones.get(other) == (old @stones).get(other)
  }

  edit stone = @stones.get(id) else panic("stone {id} has melted")
  @droplets[puff] -= stone.pass_through(place, min(wanted, @droplets[puff]))
}

// A stone moves on to a place, and sweeps up nothing. That's a sweep which wants no droplets, so it
// doesn't matter which puff is named.
pub fn Water.pass_dry(edit self, id: StoneId, place: Place) {
  proved require @stones.has(id)
  claim @droplets == old @droplets and @rain == old @rain

  any_puff = 0
  @sweep(id, place, any_puff, 0)
}

// A stone melts away, and joins the fallen rain.
pub fn Water.melt(edit self, id: StoneId) {
  proved require @stones.has(id)
  claim never panics
  claim not @stones.has(id)
  claim if (old @stones).get(id) is some(before) { @rain == old @rain + before.mass }
  claim @droplets == old @droplets
  claim every other: StoneId {
    other == id or @stones.get(other) == (old @stones).get(other)
  }

  stone = @stones.swap_remove(id) else panic("stone {id} has melted already")
  @rain += stone.mass
}

// Counts stones from an earlier storm as this one's ice, unless there's too little water for them.
pub fn Water.take_in(edit self, stones: Map<StoneId, Stone>) -> Bool {
  proved require every id, _ in stones { id < @least_id }
  spec ice = stones.values().sum(stone => stone.mass)
  claim result == (ice <= old @rain + old @droplets.sum())
  claim if result {
    every id: StoneId {
      @stones.get(id) == if stones.has(id) { stones.get(id) } else { (old @stones).get(id) }
    }
  } else {
    identical(self, old self)
  }

  // The cloud only gives what the fallen rain can't.
  claim if result { @rain == max(old @rain - ice, 0) }
  claim if ice <= old @rain { @droplets == old @droplets }

  mass = stones.values().sum(stone => stone.mass)
  if mass > @rain + @droplets.sum() { return false }
  @rain_until(mass)
  for id, stone in stones {
    invariant @rain - _rest.entry_list().sum(later => later.value.mass) == max(old @rain - mass, 0)

    @stones[id] = stone
    @rain -= stone.mass
    @least_id = min(@least_id, id)
  }

  true
}

// The puffs make up any shortfall in equal shares. One may run dry, so that can take several
// rounds.
fn Water.rain_until(edit self, wanted: Int) {
  proved require wanted <= @rain + @droplets.sum()
  claim @rain == max(old @rain, wanted) and identical(@stones, old @stones)
  claim @least_id == old @least_id and @next_id == old @next_id
  claim if wanted <= old @rain { @droplets == old @droplets }

  while @rain < wanted {
    share = (wanted - @rain).ceil_div(puff_count)
    for puff in 0..puff_count { _ = @shed(puff, min(share, wanted - @rain)) }
  }
}

// If the stone was there before, it still is, and nothing of it has changed except by growing.
pub spec fn Water.has_only_grown(self, id: StoneId, before: Water) -> Bool {
  if before.stones.get(id) is some(earlier) {
    @stones.get(id) is some(now) and has_grown_from(now, earlier)
  }
}

spec fn differ_only_at(puff: PuffId, now: [Milligrams], before: [Milligrams]) -> Bool {
  now.size == before.size
    and every other in 0..now.size { other == puff or now[other] == before[other] }
}
