// The running chart of the day's guesses, and what it says about the player.
import ../rules/day { Outcome }
import ../rules/habit
import ../rules/market { MarketKind }
import ./chart { DayChart }
import ./words

pub view Progress(kind: MarketKind, outcomes: [Outcome]) {
  live reading = habit.reading_of(outcomes)

  <section class="card chart-card" aria-label="Your guesses so far">
    <header>
      <h2 class="verdict">
        if @reading is some(found) {
          {words.verdict_of(found.habit)}
        } else {
          "Do you count just the skin?"
        }
      </h2>
      <span class="badge score">
        {outcomes.sum(it => it.points()).with_noun("point", "points")}
      </span>
    </header>
    <p class="evidence muted">
      if @reading is some(found) {
        {words.evidence_of(found)}
      } else {
        "You'll know after {habit.rounds_needed} stacks. A guess at the top of its bar is exact, and one in the blue missed the inside."
      }
    </p>
    <DayChart kind={kind} outcomes={outcomes}/>
  </section>
}
