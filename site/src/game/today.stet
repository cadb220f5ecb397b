// The day that's being played, which every tab shares, and the phase that this tab is in.
import storage
import ../rules/day { Day, Outcome }
import ../rules/market { Market, random_number }
import ../rules/saved { Saved }

// This is the market for someone who has nothing saved.
var first_market = Market { kind: :street, number: random_number() }

// If another tab makes a move, this one drops what it was showing and follows.
live saved =
  storage.slot("day", Saved { day: Day(@first_market) }, on.outside_change: @own_phase = none)

pub live day = @saved.value.day
pub live market = @day.market()
pub live best = @saved.value.best_at(@market.kind)
pub live is_replay = @saved.value.is_replay

// A look is `paused` behind the shutter while the player is asked about leaving.
pub type Phase = waiting | looking | paused | guessing | counting | counted

// This is none until this tab begins a look or a count of its own. Only `phase` should read it.
var own_phase: Phase? = none

// A tab with no phase of its own goes by the saved day. So a look that was cut short by a reload is
// used up all the same.
pub live phase: Phase = @own_phase else if @day.has_looked { :guessing } else { :waiting }
pub live is_closed = @phase == :waiting and @day.round() is none
pub live is_moving = @phase is :looking | :counting

// A round's outcome is kept off the chart until its count has ended.
pub live revealed = @day.outcomes[..@day.outcomes.size - if @phase == :counting { 1 } else { 0 }]

// Begins a day in place of `known`. If another tab has moved on from that, this one just catches
// up.
pub fn begin(next: Market, known: Day) {
  @own_phase = none
  @saved.change(it => it.begin(next, known))
}

// Begins this round's look, if it hasn't been used.
internal fn begin_look() {
  @own_phase = if @saved.change(it => it.day.look()) { :looking } else { none }
}

// These two do nothing outside a look, or once another tab or a new day has ended it.
pub fn pause_look() {
  if @phase == :looking { @own_phase = :paused }
}

pub fn resume_look() {
  if @phase == :paused { @own_phase = :looking }
}

internal fn end_look() { @own_phase = :guessing }

// Records a guess and begins its count, unless another tab has moved on.
internal fn record(outcome: Outcome, was_finished: Bool) {
  known = @day
  is_recorded = @saved.change(it => it.record(known, outcome, was_finished))
  @own_phase = if is_recorded { :counting } else { none }
}

internal fn end_count() { @own_phase = :counted }
