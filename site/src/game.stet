// The state of the game, and the moves that change it.
import storage
import ./rules/day { Day, Guess }
import ./rules/directions
import ./rules/draw
import ./rules/ledger { History, Ledger, SetAside }
import ./rules/market { Market, MarketKind, MarketNumber }
import ./rules/saved { Saved }
import ./rules/shape { Shape }
import ./rules/stack { Stack }
import ./scene/exhibit { Exhibit }
import ./scene/timeline

// This is the market for someone who has nothing saved.
var first_market = Market { kind: :street, number: random_number() }

// If another tab makes a move, this one drops what it was showing and follows.
live saved =
  storage.slot("day", Saved { day: Day(@first_market) }, on.outside_change: @step = :waiting)

// The ledger is saved apart from the day, so that it outlasts a day that's spoiled, or that's saved
// by a tab with an older version of the page.
live book = storage.slot("ledger", Ledger())

// This is saved apart from the ledger in turn, since an older page would drop it from there.
live aside = storage.slot("set-aside", SetAside())

live history = History { ledger: @book.value, aside: @aside.value }

pub live is_replay = @saved.value.is_replay
pub live day = @saved.value.day
pub live today = @day.market()
pub live best = @saved.value.best_at(@today.kind)

// A look is `paused` behind the shutter while the player is asked about leaving.
pub type Phase = waiting | looking | paused | guessing | counting | counted

// What this tab is doing, and for how many seconds it's been looking or counting.
var step = Phase.waiting
pub var seconds = 0.0
var last_tick = Clock.monotonic()

// A look that was cut short by a reload is used up all the same.
pub live phase = if @step == :waiting and @day.has_looked { Phase.guessing } else { @step }
pub live is_closed = @phase == :waiting and @day.round() is none
pub live is_moving = @phase is :looking | :counting

// The market and the round of the stack on the stall.
live shown = match @phase {
  :waiting => none
  :looking | :paused | :guessing => some((@today, @day.outcomes.size))
  :counting | :counted => some((@today, @day.outcomes.size - 1))
}

// Between rounds there's a stack for show, which is never asked about.
pub live exhibit = Exhibit(match @shown {
  some((place, round)) => place.stack_for(round)
  none => Stack(Shape { form: :square, side: 6 })
})

live count_length = timeline.count_length(@exhibit.slices.size)

// The layers that have been counted so far, from the top down.
pub live counts = @exhibit.counted_in(timeline.pose_at(@seconds, @exhibit.slices.size))

// A round's outcome is kept off the chart until its count has ended.
pub live revealed = @day.outcomes[..@day.outcomes.size - if @phase == :counting { 1 } else { 0 }]

// Nor does a day show in the ledger until its last count has ended.
live is_being_entered = @phase == :counting and @today.kind == :wholesale and not @is_replay

pub live entries = @history.latest(if @is_being_entered { @today.number } else { none })

pub live way_to_fill = directions.way_to_fill(@history, @day)

fn random_number() -> MarketNumber { 1 + Random.below(9999) }

// A market of that kind, with any number but today's.
pub fn other_market(kind: MarketKind) -> Market {
  if kind == :wholesale {
    read_ledger_again()
    numbers = draw.numbers_to_draw(@history, @today.number)
    return Market { kind, number: numbers[Random.below(numbers.size)] }
  }

  var number = random_number()
  while number == @today.number { number = random_number() }
  Market { kind, number }
}

// Begins a day in place of `known`. If another tab has moved on from that, this one just catches
// up.
pub fn begin_day(next: Market, known: Day) {
  @step = :waiting
  @saved.change(it => it.begin(next, known))
}

// Shows the next stack, or the day's results if there isn't one.
pub fn go_on() {
  @step = if @saved.change(it => it.day.look()) { :looking } else { :waiting }
  @seconds = 0.0
}

pub fn start_clock() { @last_tick = Clock.monotonic() }

// Adds the time that has passed since the clock was started, or last ticked.
pub fn tick() {
  now = Clock.monotonic()

  // A hidden tab gets no frames. That gap counts as a short one, so the look isn't lost.
  @seconds += min(now - @last_tick, 250ms).float_seconds()
  @last_tick = now
}

pub fn advance() {
  tick()
  if @phase == :looking and @seconds >= timeline.look_length { @step = :guessing }
  if @phase == :counting and @seconds >= @count_length { finish_count() }
}

// These do nothing outside a look, or once another tab or a new day has ended it.
pub fn pause_look() {
  if @step == :looking { @step = :paused }
}

pub fn resume_look() {
  if @step == :paused { @step = :looking }
}

pub fn make_guess(guess: Guess) {
  outcome = @exhibit.outcome_of(guess)

  // If the guess came early, the shutter is up already.
  @seconds = if @phase == :looking { timeline.shutter_is_up } else { 0.0 }

  known = @day
  was_finished = has_finished(@today)
  is_recorded = @saved.change(it => it.record(known, outcome, was_finished))
  enter_day()
  @step = if is_recorded { :counting } else { :waiting }
  if @step == :counting and Window.matches_media("(prefers-reduced-motion: reduce)") {
    finish_count()
  }
}

fn has_finished(market: Market) -> Bool {
  if market.kind != :wholesale { return false }
  read_ledger_again()
  @history.has_finished(market.number)
}

// A tab that was asleep may not have heard of another's entry, or of its fresh start.
fn read_ledger_again() {
  @book.read_again()
  @aside.read_again()
}

// Enters today in the ledger, if it's due there.
fn enter_day() {
  known = @day
  if not @is_replay and @book.value.awaits(known) { @book.change(it => it.enter(known)) }
}

// The last visit may have saved its tenth guess, and then failed to save the ledger.
task enter_saved_day { enter_day() }

// Sets aside every day that's been finished, even one whose entry this tab has yet to hear of, or
// that another tab failed to save.
pub fn start_afresh() {
  @book.read_again()
  enter_day()
  entered = @book.value
  @aside.change(it => it.add_all(entered))
}

pub fn finish_count() {
  @seconds = @count_length
  @step = :counted
}
