// The state of the game, and the moves that change it.
import router
import ./rules/day { Day, Guess, Outcome }
import ./rules/market { MarketNumber }
import ./rules/shape { Shape }
import ./rules/stack { Stack }
import ./scene/exhibit { Exhibit }
import ./scene/timeline

pub type Phase = waiting | looking | guessing | counting | counted

pub var day = Day(linked_market() else random_market())
pub var phase = Phase.waiting

// The stack on the stall, and the number of seconds that it's been looked at or counted for.
pub var exhibit = window_display()
pub var seconds = 0.0

pub live is_moving = @phase is :looking | :counting
live count_length = timeline.count_length(@exhibit.slices.size)

// The layers that have been counted so far, from the top down.
pub live counts = @exhibit.counted_in(timeline.pose_at(@seconds, @exhibit.slices.size))

// A round's outcome is kept off the chart until its count has ended.
pub live revealed = @day.outcomes[..@day.outcomes.size - if @phase == :counting { 1 } else { 0 }]

fn random_market() -> MarketNumber { 1 + Random.below(9999) }

// An address such as "/?market=7" names the market to play.
fn linked_market() -> MarketNumber? { MarketNumber.of(try (try router.query("market")).to_int()) }

// This stands on the stall between games, and is never asked about.
fn window_display() -> Exhibit { Exhibit(Stack(Shape { form: :square, side: 6 })) }

pub fn show_next_stack() {
  round = @day.round() else return
  if not @day.look() { return }
  @exhibit = Exhibit(market.stack_for(@day.market, round))
  @phase = :looking
  @seconds = 0.0
}

pub fn advance(elapsed: F64) {
  @seconds += elapsed
  if @phase == :looking and @seconds >= timeline.look_length { @phase = :guessing }
  if @phase == :counting and @seconds >= @count_length { finish_count() }
}

pub fn make_guess(guess: Guess) {
  outcome = Outcome {
    form: @exhibit.shape.form,
    is_part_sold: @exhibit.sold > 0,
    seen: @exhibit.count.seen,
    hidden: @exhibit.count.hidden,
    guess,
  }

  if not @day.answer(outcome) { return }

  // If the guess came early, the shutter is up already.
  @seconds = if @phase == :looking { timeline.shutter_is_up } else { 0.0 }
  @phase = :counting
  if Window.matches_media("(prefers-reduced-motion: reduce)") { finish_count() }
}

pub fn finish_count() {
  @seconds = @count_length
  @phase = :counted
}
