// The running chart of the day's guesses, and what it says about the player.
import ../rules/count { Count }
import ../rules/day { Outcome }
import ../rules/habit
import ../rules/market { MarketKind, round_count }
import ../scene/plot
import ./chart { Chart }
import ./words

pub view Progress(kind: MarketKind, outcomes: [Outcome]) {
  live reading = habit.reading_of(outcomes)
  live rounds = plot.rounds_in_order(kind, outcomes)
  live charted = @rounds.map(round => outcomes[round])

  // At a wholesale market there's no telling which stack an empty slot is for.
  live names = if kind == :street {
    List.filled_by(round_count, round => round + 1)
  } else {
    @rounds.map(round => round + 1)
  }

  <section class="card chart-card" aria-label="Your guesses so far">
    <header>
      <h2 class="verdict">
        if @reading is some(found) {
          {words.verdict_of(found.habit)}
        } else {
          "Do you count just the skin?"
        }
      </h2>
      <span class="badge score">
        {outcomes.sum(it => it.points()).with_noun("point", "points")}
      </span>
    </header>
    <p class="evidence muted">
      if @reading is some(found) {
        {words.evidence_of(found)}
      } else {
        "You'll know after {habit.rounds_needed} stacks. A guess at the top of its bar is exact, and one in the blue missed the inside."
      }
    </p>
    <Chart
      label={words.chart_in_words(@charted)}
      slots={round_count}
      names={@names}
      bars={@charted.map(it => Count { seen: it.seen, hidden: it.hidden })}
      guesses={@charted.map(it => it.guess)}
      points={@charted.map(it => it.points())}
    />
  </section>
}
