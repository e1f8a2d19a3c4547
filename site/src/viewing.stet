// How the picture makes way for a reader: the open stone's path fades in, the storm dims behind it,
// and the view slides over to it.
import shading { mix }
import ./bench/bench { Bench }
import ./layout { Layout }
import ./storm/hail

// All three ease toward where they're wanted at this rate, so they keep together.
const easing_per_second: F32 = 5

// These run from 0.0 to 1.0.
pub data Fades { path_shown: F32 = 0, dimming: F32 = 0 }

// The path shows while it's being replayed or read, but keeps out of the way of someone steering.
pub fn Fades.step(edit self, bench: Bench, is_being_steered: Bool, seconds: F32) {
  is_wanted = (bench.is_replaying() or bench.is_being_read()) and not is_being_steered
  @path_shown = ease(@path_shown, if is_wanted { 1 } else { 0 }, seconds)
  if bench.parting() < 1 { @path_shown = 0 }
  @dimming = ease(@dimming, if bench.is_being_read() { 1 } else { 0 }, seconds)
}

// A stone may have strayed off the stage, so the view slides over to its path while it's being
// read.
pub fn slide(edit layout: Layout, bench: Bench, is_being_steered: Bool, seconds: F32) {
  wanted = if bench.is_being_read() and not is_being_steered {
    pan_to_path(layout, bench)
  } else {
    0
  }

  layout.pan = ease(layout.pan, wanted, seconds)
}

fn pan_to_path(layout: Layout, bench: Bench) -> F32 {
  specimen = bench.specimen() else return 0
  focus = hail.position_of(specimen.stone.path[bench.moment()].place).x
  var west = focus, east = focus
  for point in specimen.stone.path {
    x = hail.position_of(point.place).x
    (west, east) = (min(west, x), max(east, x))
  }

  layout.pan_to_show(west, east, focus)
}

fn ease(now: F32, wanted: F32, seconds: F32) -> F32 {
  mix(now, wanted, seconds * easing_per_second)
}
