// What happens when, in seconds from the start of a look or of a count.

pub const look_seconds = 5.0

// The shutter stays down for a moment before a look, so that the player is ready.
const warning_seconds = 0.6
const roll_seconds = 0.3
const look_starts = warning_seconds + roll_seconds

pub const look_length = look_starts + look_seconds + roll_seconds

// How far through a stretch of time `now` is, from 0 to 1.
fn progress(now: F64, from: F64, length: F64) -> F64 { ((now - from) / length).clamp(0.0, 1.0) }

// The shutter is up at 0, and down at 1.
pub fn shutter_in_look(now: F64) -> F64 {
  1.0
    - progress(now, warning_seconds, roll_seconds)
    + progress(now, look_starts + look_seconds, roll_seconds)
}

pub fn look_left(now: F64) -> F64 {
  look_seconds * (1.0 - progress(now, look_starts, look_seconds))
}
