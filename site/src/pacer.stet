// Says how many steps each frame is due. Steps are all the same length, so that the storm is the
// same at any frame rate.

pub const step_seconds = 1.0 / 60.0

// Frames come a little early or late. With nothing in hand, one that was early would get no step,
// and the next would get two. Half a step would do the same at 120 frames a second.
const slack_steps = 0.25

// A hidden tab gets no frames, and mustn't make up all of that time at once. This many steps still
// keep the storm up to speed at ten frames a second.
const most_steps = 6.0

// A frame's time is in milliseconds, as the browser gives it.
pub type Pacer { last_frame: F64, unspent_seconds: F64 = slack_steps * step_seconds }

pub fn Pacer.new(first_frame: F64) -> Pacer { Pacer { last_frame: first_frame } }

pub fn Pacer.steps_due(edit self, frame: F64) -> Int {
  // The limit leaves the slack in hand, for the frames that come after a gap.
  limit = (most_steps + slack_steps) * step_seconds
  @unspent_seconds = min(@unspent_seconds + (frame - @last_frame) / 1000.0, limit)
  @last_frame = frame

  var steps = 0
  while @unspent_seconds >= step_seconds {
    @unspent_seconds -= step_seconds
    steps += 1
  }

  steps
}
