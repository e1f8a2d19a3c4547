// The weather watcher, who waits in the field and runs for the best stones.
import shading { Vec2, mix, sign, vec2 }
import ./bench/bench { Bench }
import ./rules/water { StoneId }
import ./storm/storm { Fallen, Storm }

const running_speed: F32 = 3.4
const stooping_seconds: F32 = 0.6

// She waits this long between stones, so that there's time to read each one.
const resting_seconds: F32 = 21

// A record cuts her rest down to this, which still lets the last stone be seen to open.
const shortest_rest_seconds: F32 = 4

// This is time enough to cross the whole field and stoop, so she leaves a stone that has less.
const longest_fetch_seconds: F32 = 5

// She stands this far west of the core, where the hail misses her.
const safe_distance: F32 = 3.4

// `facing` is 1.0 for east and -1.0 for west, `stride` is the angle that her legs have reached in
// their cycle, and `stoop` runs from 0.0 to 1.0 as she bends down.
pub data Pose { at: Vec2, facing: F32 = 1, pace: F32 = 0, stride: F32 = 0, stoop: F32 = 0 }

pub type Watcher {
  pub readonly pose: Pose = Pose { at: vec2(-safe_distance, -0.45) },
  pub readonly errand: StoneId? = none,
  rested: F32 = 0,
}

pub fn Watcher.new() -> Watcher { Watcher {} }

pub fn Watcher.send_for(edit self, id: StoneId) { @errand = id }

// Returns the stone that she has just picked up, if any. The one that she was sent for comes first,
// then the one that's being followed, and then her own finds.
pub fn Watcher.step(
  edit self,
  storm: Storm,
  bench: Bench,
  asked_for: StoneId?,
  seconds: F32,
) -> StoneId? {
  claim if result is some(id) {
    any fallen in storm.fallen { fallen.id == id }
  }

  // Once the followed stone is down, she takes no other unless it was asked for. Nor does she take
  // that one unasked while another is in use.
  claim if result is some(id) and id != asked_for and storm.has_landed(bench.followed?.id) {
    id == bench.followed?.id and (bench.shows_followed() or not bench.is_in_use())
  }

  @rested += seconds
  is_sent = @errand is not none and @errand == asked_for
  runs_for_followed = not is_sent and storm.has_landed(bench.followed?.id)
  if runs_for_followed {
    @errand = none
  } else if @errand is none {
    @errand = @choose(storm, bench.heaviest())
  }

  // The stone that she was going for may have melted.
  goal = if runs_for_followed { bench.followed?.id } else { @errand }
  stone = storm.fallen.first_where(fallen => fallen.id == goal) else {
    @errand = none
    @pose.straighten(seconds)
    @keep_watch(storm.updraft.core.x, seconds)
    return none
  }

  if not @pose.walk(stone.rest - vec2(0.3, 0.05), running_speed, seconds) { return none }
  @pose.facing = 1
  if runs_for_followed and bench.is_in_use() and not bench.shows_followed() {
    @pose.straighten(seconds)
    return none
  }

  @pose.stoop = min(@pose.stoop + seconds / stooping_seconds, 1)
  if @pose.stoop < 1 { return none }

  (@errand, @rested) = (none, 0)
  stone.id
}

// A stone that's heavier than `record` is worth cutting her rest short for.
fn Watcher.choose(self, storm: Storm, record: Int) -> StoneId? {
  within_reach = storm.fallen.filter(fallen => fallen.lifetime - fallen.age > longest_fetch_seconds)
  heaviest = try within_reach.max_by(fallen => storm.water.stone(fallen.id).mass)
  if @rested > shortest_rest_seconds and storm.water.stone(heaviest.id).mass > record {
    return heaviest.id
  }

  if @rested < resting_seconds { return none }
  within_reach.max_by(fallen => interest(storm, fallen))?.id
}

// She likes large stones, and those with many rings even more.
fn interest(storm: Storm, fallen: Fallen) -> Int {
  proved require storm.water.stones.has(fallen.id)

  stone = storm.water.stone(fallen.id)
  stone.layers.size * F32(stone.mass).cbrt().to_int_clamped(0, 1000)
}

// She doesn't move for every small shift of the storm.
fn Watcher.keep_watch(edit self, core_x: F32, seconds: F32) {
  post = vec2(if core_x < -2.5 { core_x + safe_distance } else { core_x - safe_distance }, -0.45)
  is_content = @pose.pace < 0.1 and (post - @pose.at).length() < 1.2
  if @pose.walk(if is_content { @pose.at } else { post }, running_speed * 0.3, seconds) {
    @pose.facing = if core_x < @pose.at.x { -1 } else { 1 }
  }
}

fn Pose.straighten(edit self, seconds: F32) { @stoop = max(@stoop - seconds / stooping_seconds, 0) }

// Returns true once she's there.
fn Pose.walk(edit self, goal: Vec2, speed: F32, seconds: F32) -> Bool {
  way = goal - @at
  has_arrived = way.length() < 0.01
  @pace = mix(@pace, if has_arrived { 0 } else { (speed / running_speed).sqrt() }, seconds * 9)
  if has_arrived { return true }

  @at += way.normalize_or_zero() * min(speed * seconds, way.length())
  @stride += seconds * (4 + speed * 3.5)
  @stoop = max(@stoop - seconds * 3, 0)
  if way.x != 0 { @facing = sign(way.x) }
  false
}
