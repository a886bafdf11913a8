// Turns the screen's frames, which come at any rate, into the world's steps, which are all the same
// length.
import ./sim/world { step_seconds }

// A hidden tab gets no frames, so no frame counts for more than this many seconds.
const longest_frame: F32 = 0.1

// On most screens a frame is about one step, or half of one. With no head start, each step would
// fall due just as a frame came, and the least jitter would give one frame none and the next two.
const head_start = step_seconds / 4

// `last_frame` is in milliseconds. `unspent` is the seconds of play that haven't been stepped yet.
pub type Pace { last_frame: F64, unspent: F32 = head_start }

pub fn Pace.new(now: F64) -> Pace { Pace { last_frame: now } }

// Returns the seconds of play since the last frame.
pub fn Pace.add_frame(edit self, now: F64, is_running: Bool) -> F32 {
  seconds = if is_running { min(F32(now - @last_frame) / 1000, longest_frame) } else { 0 }
  (@last_frame, @unspent) = (now, @unspent + seconds)
  seconds
}

// Returns false if no step is due.
pub fn Pace.spend_step(edit self) -> Bool {
  if @unspent < step_seconds { return false }
  @unspent -= step_seconds
  true
}
