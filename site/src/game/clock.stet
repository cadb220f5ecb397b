// How long this tab has been looking or counting. It only runs while the stall is on the screen.

pub var seconds = 0.0
var last_tick = Clock.monotonic()

internal fn set(to: F64) { @seconds = to }

// Carries on from `seconds`, however long it's been since the last tick.
pub fn start() { @last_tick = Clock.monotonic() }

// Adds the time that has passed since the clock was started, or last ticked.
pub fn tick() {
  now = Clock.monotonic()

  // A hidden tab gets no frames. That gap counts as a short one, so the look isn't lost.
  @seconds += min(now - @last_tick, 250ms).float_seconds()
  @last_tick = now
}
