// The watcher's bench: a tray of the stones that she has kept, the one that's being followed, and
// which of those is open to be read.
import shading { Vec2, fract }
import ../rules/water { StoneId }
import ./saved_tray { SavedTray }
import ./specimen { Specimen }

pub const tray_size = 5

// The two halves take this long to come apart, and then the stone's journey is replayed.
const cutting_seconds: F32 = 1.3
const replay_moments_per_second: F32 = 26

// A person is taken to be still reading for this long after they last touched the bench.
const linger_seconds: F32 = 5

// The stone that has the bench, and how far a person has got with it. To open a stone is to replace
// all of this, so nothing is left over from the last.
data Open {
  id: StoneId?,
  // The waypoint that's being shown, and how far the replay has got toward the next.
  moment: Size = 0,
  fraction: F32 = 0,
  since_cut: F32 = 0,
  // If a person chose it, they're taken to go on looking for this long once the replay has ended.
  watch_left: F32 = 0,
  // They're taken to go on reading for this long once they've let go.
  linger: F32 = 0,
}

// A followed stone has no journey to replay yet, so it's shown already cut, at its latest moment.
fn Open.at_newest(specimen: Specimen) -> Open {
  Open { id: specimen.id, moment: specimen.last_moment(), since_cut: cutting_seconds }
}

// What keeps the replay still. A pointer rests at an offset in the cut face, or is held a share of
// the way along the chart. A key holds the ring, at whichever moment is being shown.
type Hold = free | pointer(Vec2) | chart(F32) | ring

pub type Bench {
  pub readonly tray: List<Specimen> = [],
  // This one is still in the air or on the ground.
  pub readonly followed: Specimen? = none,
  // This is the last stone that was followed to the tray.
  pub readonly marked: StoneId? = none,
  open: Open = Open { id: none },
  hold: Hold = :free,
}
  claim @tray.size <= 5
  claim every later in 0..@tray.size {
    every earlier in 0..later { @tray[earlier].id != @tray[later].id }
  }

  claim if @followed is some(followed) { not @has(followed.id) }
  claim if @marked is some(id) { @has(id) }

  // Once she has a stone, or one is being followed, one is always open.
  claim (@tray.is_empty() and @followed is none) == (@open.id is none)
  claim if @open.id is some(id) { @has(id) or id == @followed?.id }

  // The moment that's being shown is one that the open stone has.
  claim every kept in @tray { kept.id != @open.id or @open.moment < kept.stone.path.size }
  claim if @followed is some(followed) and followed.id == @open.id {
    @open.moment < followed.stone.path.size
  }

  // The heaviest stone that she has ever had is still there, or else one that's just as heavy.
  claim every method {
    every before in old @tray {
      any kept in @tray { kept.stone.mass >= before.stone.mass }
    }
  }
  claim every method except [receive] { identical(@tray, old @tray) and @marked == old @marked }
  claim every method except [follow, grow, stop_following, receive] {
    identical(@followed, old @followed)
  }

pub fn Bench.new() -> Bench { Bench {} }

// The stones' new ids are all less than `below`. The newest is already cut, and about to replay.
pub fn Bench.from_saved(saved: SavedTray, below: StoneId) -> Bench {
  claim saved.describes(result) and every kept in result.tray { kept.id < below }
  claim result.followed is none and result.specimen()?.id == result.tray.last()?.id

  tray = saved.specimens(below)
  Bench {
    open: Open { id: tray.last()?.id, since_cut: cutting_seconds },
    tray,
    marked: saved.marked.map(id => saved.new_id(id, below)),
  }
}

pub fn Bench.has(self, id: StoneId) -> Bool { @tray.any(kept => kept.id == id) }

pub fn Bench.open_slot(self) -> Size? { @tray.find_where(specimen => specimen.id == @open.id) }

pub fn Bench.shows_followed(self) -> Bool {
  @followed is some(followed) and followed.id == @open.id
}

pub fn Bench.specimen(self) -> read Specimen? {
  if @shows_followed() { @followed } else { @tray.get(try @open_slot()) }
}

pub fn Bench.moment(self) -> Int { @open.moment }

pub fn Bench.playhead(self) -> F32 { F32(@open.moment) + @open.fraction }

pub fn Bench.ring(self) -> Int? { (try @specimen()).stone.ring_at(@moment()) }

// How far the halves have come apart, from 0.0 to 1.0.
pub fn Bench.parting(self) -> F32 { min(@open.since_cut / cutting_seconds, 1) }

pub fn Bench.is_being_read(self) -> Bool { @hold is not :free or @open.linger > 0 }

// Whether a person is reading the open stone, or watching the replay of one that they chose.
pub fn Bench.is_in_use(self) -> Bool { @is_being_read() or @open.watch_left > 0 }

pub fn Bench.is_replaying(self) -> Bool {
  @specimen() is some(specimen) and @moment() < specimen.last_moment()
}

pub fn Bench.heaviest(self) -> Size { @tray.map(specimen => specimen.stone.mass).max() else 0 }

// Puts a new stone on the tray, and opens it unless the open one keeps the bench. If it's the
// followed stone, it takes the mark, and following ends. If there's no room, this returns the stone
// that has to go: the lightest of those that aren't new, in use or marked. One that was only
// showing isn't spared, since the new one takes the bench from it.
pub fn Bench.receive(edit self, take specimen: Specimen) -> StoneId? {
  proved require not @has(specimen.id)
  claim (result is none) == (old @tray.size < tray_size)
  claim result != old specimen.id and result != @open.id
  claim if result is some(id) { (old self).has(id) }
  claim @marked == if old @followed?.id == old specimen.id { old specimen.id } else { old @marked }
  claim every gone in old @tray {
    every kept in old @tray {
      gone.id != result
        or kept.id == @open.id
        or kept.id == @marked
        or gone.stone.mass <= kept.stone.mass
    }
  }

  claim identical(@tray, (old @tray).filter(kept => kept.id != result) + [old specimen])
  claim identical(
    @followed,
    if old @followed?.id == old specimen.id { none } else { old @followed },
  )
  claim if (old @is_in_use() or @followed is not none) and old @open.id is not none {
    @open.id == old @open.id
  } else {
    @open.id == old specimen.id
  }

  // What's open and what's marked are settled first, since they decide which stone can go.
  id = specimen.id
  is_the_followed = id == @followed?.id
  open = if @keeps_bench_from(id) { @open } else { Open { id } }
  marked = if is_the_followed { some(id) } else { @marked }
  spare = if @tray.size < tray_size { none } else { some(@lightest_apart_from(open.id, marked)) }

  @tray.retain(kept => kept.id != spare)
  @tray.push(specimen)
  (@open, @marked) = (open, marked)
  if is_the_followed { @followed = none }
  spare
}

// A new stone doesn't interrupt the reader of another, or take the bench while another is followed.
fn Bench.keeps_bench_from(self, new_id: StoneId) -> Bool {
  if @open.id is none or @open.id == new_id { return false }
  @is_in_use() or (@followed is some(followed) and followed.id != new_id)
}

fn Bench.lightest_apart_from(self, open: StoneId?, marked: StoneId?) -> StoneId {
  proved require @tray.size == tray_size
  claim never panics
  claim result != open and result != marked and @has(result)
  claim every one in @tray {
    every other in @tray {
      one.id != result
        or other.id == open
        or other.id == marked
        or one.stone.mass <= other.stone.mass
    }
  }

  // Another stone was there to choose, so one that's at least as heavy stays.
  claim any kept in @tray { kept.id != result and kept.id != open and kept.id != marked }

  // The prover knows that the ids differ, but doesn't count them. Of four that differ, at most two
  // are open or marked, which leaves one to choose and another to stay.
  prove @tray[0].id != @tray[1].id and @tray[0].id != @tray[2].id and @tray[1].id != @tray[2].id
  prove @tray[0].id != @tray[3].id and @tray[1].id != @tray[3].id and @tray[2].id != @tray[3].id

  others = @tray.filter(kept => kept.id != open and kept.id != marked)
  lightest = others.min_by(kept => (kept.stone.mass, kept.id)) else panic("a full tray has several")
  prove every kept in @tray { kept.id != lightest.id or identical(kept, lightest) }
  lightest.id
}

// Opens the stone that a person chose, if it's still on the tray, and replays its journey.
pub fn Bench.cut(edit self, id: StoneId) {
  claim if @has(id) { @open.id == id and @is_in_use() }

  if not @has(id) { return }
  @open = Open { id, watch_left: linger_seconds }
  @hold_afresh()
}

// The hold is all that can outlast the open stone. When a person's choice opens another, only a
// pointer that's resting on the face keeps it.
fn Bench.hold_afresh(edit self) {
  if @hold is :pointer(offset) { @point_at(offset) } else { @point_away() }
}

// The stone has the bench at once, in place of any other.
pub fn Bench.follow(edit self, take specimen: Specimen) {
  proved require not @has(specimen.id)
  claim identical(@followed, some(old specimen)) and @shows_followed()

  @open = Open.at_newest(specimen)
  @followed = specimen
  @hold_afresh()
}

// Takes the followed stone as it is now. Its path is only added to, so a held moment stays put.
pub fn Bench.grow(edit self, take specimen: Specimen) {
  proved require @followed is some(before)
    and before.id == specimen.id
    and before.stone.path.size <= specimen.stone.path.size
  claim identical(@followed, some(old specimen))
  claim if old @hold is :ring { @open.id == old @open.id and @moment() == old @moment() }

  @followed = specimen

  // A growing stone's face and chart shrink to fit, so they slide under a pointer that keeps still.
  if @shows_followed() { @look_under_pointer() }
  @return_to_followed()
}

fn Bench.look_under_pointer(edit self) {
  last = (@specimen() else return).last_moment()
  match @hold {
    :pointer(offset) => @point_at(offset)
    :chart(share) => @show_moment((share * F32(last)).round().to_int_clamped())
    :free | :ring => {}
  }
}

// A followed stone has the bench, with its newest ring named, whenever no stone is in use.
fn Bench.return_to_followed(edit self) {
  if @is_in_use() { return }
  followed = @followed else return
  @open = Open.at_newest(followed)
}

pub fn Bench.stop_following(edit self) {
  claim @followed is none
  claim if not old @shows_followed() { @open.id == old @open.id and @moment() == old @moment() }

  was_shown = @shows_followed()
  @followed = none
  if not was_shown { return }
  @open = Open { id: @tray.last()?.id }
  @hold_afresh()
}

pub fn Bench.show_moment(edit self, moment: Int) {
  specimen = @specimen() else return
  (@open.moment, @open.fraction) = (moment.clamp(0, specimen.last_moment()), 0)
  @open.linger = linger_seconds
}

// Moves this many rings outward, to a moment when that ring was growing.
pub fn Bench.turn_rings(edit self, count: Int) {
  // Even the thinnest ring is just one turn from its neighbor.
  claim if (old self).specimen() is some(open) and (old self).ring() is some(ring) {
    layer = open.stone.layers[max(0, min(ring + count, open.stone.layers.size - 1))]
    layer.from <= @moment() < layer.to
  }

  // A line is drawn from the ring to this waypoint, so some of its ice must have frozen there.
  claim if @specimen() is some(open) { open.stone.path[@moment()].frozen > 0 }

  specimen = @specimen() else return
  ring = (specimen.stone.ring_at(@moment()) + count).clamp(0, specimen.stone.layers.size - 1)
  @show_moment(specimen.stone.midst_of(ring))
}

// `offset` is from the center of the cut face, whose radius is 1.0.
pub fn Bench.point_at(edit self, offset: Vec2) {
  specimen = @specimen() else return @point_away()
  depth = specimen.outline().depth_at(offset)
  if depth > 1.05 { return @point_away() }
  @show_moment(specimen.moment_at(depth))
  @hold = :pointer(offset)
}

pub fn Bench.hold_ring(edit self) {
  if @open.id is not none { @hold = :ring }
}

pub fn Bench.hold_chart(edit self, share: F32) {
  if @open.id is none { return }
  @hold = :chart(share)
  @look_under_pointer()
}

pub fn Bench.drag_chart(edit self, share: F32) {
  if @hold is :chart(_) { @hold_chart(share) }
}

pub fn Bench.point_away(edit self) { @hold = :free }

pub fn Bench.stop_reading(edit self) { (@hold, @open.linger, @open.watch_left) = (:free, 0, 0) }

pub fn Bench.step(edit self, seconds: F32) {
  claim if @followed is some(followed) and not @is_in_use() {
    @shows_followed() and @moment() == followed.last_moment()
  }

  @open.since_cut += seconds
  if not @is_replaying() { @open.watch_left = max(@open.watch_left - seconds, 0) }
  if @hold is :free { @open.linger = max(@open.linger - seconds, 0) }
  @return_to_followed()
  if @is_being_read() or @parting() < 1 { return }
  last = (@specimen() else return).last_moment()
  ahead = @open.fraction + seconds * replay_moments_per_second
  @open.moment += ahead.to_int_clamped(0, last - @open.moment)
  @open.fraction = if @open.moment < last { fract(ahead) } else { 0 }
}
