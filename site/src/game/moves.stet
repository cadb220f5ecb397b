// The moves of a round, each of which changes several parts of the game's state together.
import ../rules/day { Guess }
import ../scene/timeline
import ./bookkeeping
import ./clock
import ./on_show
import ./today

// Shows the next stack, or the day's results if there isn't one.
pub fn go_on() {
  today.begin_look()
  clock.set(0.0)
}

// Ticks the clock, and ends a look or a count whose time is up.
pub fn advance() {
  clock.tick()
  if today.phase == :looking and clock.seconds >= timeline.look_length { today.end_look() }
  if today.phase == :counting and clock.seconds >= on_show.count_length { finish_count() }
}

pub fn make_guess(guess: Guess) {
  outcome = on_show.exhibit.outcome_of(guess)

  // If the guess came early, the shutter is up already.
  clock.set(if today.phase == :looking { timeline.shutter_is_up } else { 0.0 })

  today.record(outcome, bookkeeping.has_finished(today.market))
  bookkeeping.enter_today()
  if today.phase == :counting and Window.matches_media("(prefers-reduced-motion: reduce)") {
    finish_count()
  }
}

pub fn finish_count() {
  clock.set(on_show.count_length)
  today.end_count()
}
