// The end of the day: the grocer's receipt, and the player's score.
import fields
import icons { Icon }
import extra/data_table
import widgets/toasts
import ../game/today
import ../invitation
import ../rules/day { Outcome }
import ../rules/market { round_count }
import ./other_kind { OtherKind }
import ./stall { Canopy }
import ./words

data Line { round: Int, stack: Text, seen: Int, hidden: Int, total: Int, guess: Int, points: Int }
Line is fields.Fields

fn line_for(round: Int, outcome: Outcome) -> Line {
  Line {
    round,
    stack: words.title_of(outcome.form, outcome.is_part_sold),
    seen: outcome.seen,
    hidden: outcome.hidden,
    total: outcome.total(),
    guess: outcome.guess,
    points: outcome.points(),
  }
}

pub view Receipt(outcomes: [Outcome], is_replay: Bool) {
  live lines = List.filled_by(outcomes.size, i => line_for(i + 1, outcomes[i]))
  live columns = [
    data_table.column("round", "No."),
    data_table.column("stack", "Stack", cell_class: "wrap"),
    data_table.column("seen", "In view"),
    data_table.column("hidden", "Hidden"),
    data_table.column("total", "Counted"),
    data_table.column("guess", "Guess"),
    data_table.column("points", "Points"),
  ]
  live table = data_table.table(@lines, line => "{line.round}", @columns, default_sort: "round")

  <section class="closed-stall" aria-label="Receipt">
    <Canopy/>
    <div class="receipt">
      <data_table.Table table={@table} label="The day's stacks" cards={false}/>
      if is_replay {
        <p class="not-entered">
          "This day wasn't entered in the ledger, which keeps only your first finish at each wholesale market."
        </p>
      }
    </div>
  </section>
}

pub view Closing() {
  live total = today.day.outcomes.sum(it => it.total())
  live hidden = today.day.outcomes.sum(it => it.hidden)

  <h2>"Closing time"</h2>
  <dl class="figures">
    <div>
      <dt>"Your score"</dt><dd>{today.day.points()} <small>" / {100 * round_count}"</small></dd>
    </div>
    <div><dt>"Your best"</dt><dd>{today.best}</dd></div>
  </dl>
  <p class="day-total muted">
    "Of the {@total.with_commas()} oranges on display today, {@hidden.with_commas()} were hidden."
  </p>

  // The buttons that begin a day are kept away from where See your day was, or a double click would
  // lose the receipt.
  <div class="choices">
    <button class="primary" on.click={await invitation.go_to_new_market(today.market.kind)}>
      "Play again"
    </button>
    <OtherKind/>
    <button class="challenge" on.click={await copy_challenge()}>
      <Icon name={icons.share_2}/>
      "Challenge a friend"
    </button>
  </div>
}

fn copy_challenge() {
  challenge = invitation.challenge_for(today.day)
  if await Clipboard.write(challenge) {
    toasts.show("Copied your score, and a link to the same ten stacks.", kind: :success)
  } else {
    toasts.show("This browser wouldn't copy it. Send them this: {challenge}", duration: 0s)
  }
}
