// What's kept of the game between visits: the day that's being played, and the best scores.
import json { Json }
import ./day { Day, Outcome }
import ./market { Market, MarketKind, round_count }

// Each best is the most points that a whole day of that kind has earned. A day `is_replay` if its
// market had been finished before its latest guess was made, and so was in the ledger or set aside.
pub data Saved { day: Day, street_best: Int = 0, wholesale_best: Int = 0, is_replay: Bool = false }
pub Saved is Json { street_best as "best" }

pub fn Saved.best_at(self, kind: MarketKind) -> Int {
  match kind {
    :street => @street_best
    :wholesale => @wholesale_best
  }
}

// Begins a day at the `next` market, unless another tab has moved on from the `known` one.
pub fn Saved.begin(edit self, next: Market, known: Day) {
  // No day is lost except the one that the player knew of, and nor is a best score.
  claim if old @day == known {
    @day.market() == next and @day.outcomes.is_empty() and not @day.has_looked
  } else {
    @day == old @day
  }

  claim every kind: MarketKind { @best_at(kind) == (old self).best_at(kind) }

  if @day == known { @day = Day(next) }
}

// A guess is refused if another tab has moved on from the day that it was made in.
pub fn Saved.record(edit self, known: Day, outcome: Outcome, is_replay: Bool) -> Bool {
  claim result == (old @day == known and known.has_looked)
  claim if result { @day.outcomes == known.outcomes + [outcome] } else { @day == old @day }

  claim @day.market() == old @day.market()
  claim @is_replay == if result { is_replay } else { old @is_replay }

  // Only a finished day can set a best score, for its own kind, and a worse one never lowers it.
  claim every kind: MarketKind {
    @best_at(kind)
      == if result and @day.outcomes.size == round_count and kind == known.market().kind {
        max((old self).best_at(kind), @day.points())
      } else {
        (old self).best_at(kind)
      }
  }

  if @day != known or not @day.answer(outcome) { return false }
  @is_replay = is_replay
  if @day.round() is not none { return true }
  match @day.market().kind {
    :street => @street_best = max(@street_best, @day.points())
    :wholesale => @wholesale_best = max(@wholesale_best, @day.points())
  }

  true
}
