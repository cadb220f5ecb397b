// What happens when, in seconds from the start of a look or of a count.
import ./geometry { blend }

pub const look_seconds = 5.0

// The shutter stays down for a moment before a look, so that the player is ready.
const warning_seconds = 0.6
const roll_seconds = 0.3
const look_starts = warning_seconds + roll_seconds

pub const look_length = look_starts + look_seconds + roll_seconds

// How far through a stretch of time `now` is, from 0 to 1.
fn progress(now: F64, from: F64, length: F64) -> F64 { ((now - from) / length).clamp(0.0, 1.0) }

// The shutter is up at 0, and down at 1.
pub fn shutter_in_look(now: F64) -> F64 {
  1.0
    - progress(now, warning_seconds, roll_seconds)
    + progress(now, look_starts + look_seconds, roll_seconds)
}

pub fn look_left(now: F64) -> F64 {
  look_seconds * (1.0 - progress(now, look_starts, look_seconds))
}

// A count begins as the shutter goes up. The fruit in view is painted, from the top down, and then
// each layer in turn is lifted and counted. Last, the layers spread out and lie flat.
pub const shutter_is_up = roll_seconds
const paint_starts = 0.6
const paint_seconds = 0.7
const lift_starts = 1.8
const pause_seconds = 0.6
const spread_seconds = 1.2

// `painted` and `lifted` are numbers of layers, from the top. `spread` runs from 0 to 1.
pub data Pose { painted: F64 = 0.0, lifted: F64 = 0.0, spread: F64 = 0.0 }

// `depth` is the number of layers above the one in question.
pub fn Pose.is_painted(self, depth: Int) -> Bool { @painted > F64(depth) }
pub fn Pose.is_counted(self, depth: Int) -> Bool { @lifted > F64(depth) + 0.3 }
pub fn Pose.is_uncovered(self, depth: Int) -> Bool { @lifted > max(F64(depth) - 0.8, 0.0) }
pub fn Pose.lift_of(self, depth: Int) -> F64 { eased(progress(@lifted, F64(depth), 1.0)) }

fn eased(part: F64) -> F64 { part * part * (3.0 - 2.0 * part) }

// A tall stack is counted more briskly.
fn lift_seconds(layer_count: Int) -> F64 { 1.4 + 0.24 * F64(layer_count) }

fn spread_starts(layer_count: Int) -> F64 {
  lift_starts + lift_seconds(layer_count) + pause_seconds
}

pub fn count_length(layer_count: Int) -> F64 { spread_starts(layer_count) + spread_seconds }

pub fn shutter_in_count(now: F64) -> F64 { 1.0 - progress(now, 0.0, roll_seconds) }

pub fn pose_at(now: F64, layer_count: Int) -> Pose {
  Pose {
    painted: F64(layer_count) * progress(now, paint_starts, paint_seconds),
    lifted: F64(layer_count) * progress(now, lift_starts, lift_seconds(layer_count)),
    spread: eased(progress(now, spread_starts(layer_count), spread_seconds)),
  }
}

// The pose that's this percentage of the way from a standing stack to a finished count.
pub fn pose_by_percent(percent: Int, layer_count: Int) -> Pose {
  pose_at(blend(paint_starts, count_length(layer_count), F64(percent) / 100.0), layer_count)
}

pub proof fn counts_every_layer(layer_count: u8) {
  claim every depth in 0..Int(layer_count) {
    pose_at(count_length(layer_count), layer_count).is_counted(depth)
  }
}
