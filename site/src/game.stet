// The state of the game, and the moves that change it.
import ./rules/day { Day, Guess, Outcome }
import ./rules/market { MarketNumber }
import ./rules/shape { Shape }
import ./rules/stack { Stack }
import ./scene/exhibit { Exhibit }
import ./scene/timeline

pub type Phase = waiting | looking | guessing | counted

pub var day = Day(random_market())
pub var phase = Phase.waiting

// The stack on the stall, and the number of seconds that it's been looked at.
pub var exhibit = window_display()
pub var seconds = 0.0

pub live is_moving = @phase == :looking

fn random_market() -> MarketNumber { 1 + Random.below(9999) }

// This stands on the stall between games, and is never asked about.
fn window_display() -> Exhibit { Exhibit(Stack(Shape { form: :square, side: 6 })) }

pub fn show_next_stack() {
  round = @day.round() else return
  if not @day.look() { return }
  @exhibit = Exhibit(market.stack_for(@day.market, round))
  @phase = :looking
  @seconds = 0.0
}

pub fn advance(elapsed: F64) {
  @seconds += elapsed
  if @phase == :looking and @seconds >= timeline.look_length { @phase = :guessing }
}

pub fn make_guess(guess: Guess) {
  outcome = Outcome {
    form: @exhibit.shape.form,
    is_part_sold: @exhibit.sold > 0,
    seen: u16(@exhibit.count.seen),
    hidden: u16(@exhibit.count.hidden),
    guess,
  }

  if @day.answer(outcome) { @phase = :counted }
}
