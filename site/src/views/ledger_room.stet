// The ledger's latest entries: a chart of their scores, and how the player does at each shape.
import fields
import extra/data_table
import widgets/dialog
import ../game
import ../rules/ledger { Entry, Standing }
import ../rules/market { round_count }
import ../rules/shape { Form }
import ./words

const top_score = 100 * round_count

pub view LedgerRoom(entries: [Entry]) {
  if entries.is_empty() {
    <section class="card chart-card blank">
      <h2>"Your ledger is empty"</h2>
      <p class="muted">
        "To fill it, finish a day at a wholesale market, which the Wholesale button begins. Your first score at each one is entered here, so you can see whether your eye improves."
      </p>
    </section>
  } else {
    <div class="workspace">
      <Scores entries={entries}/>
      <Shapes standings={Form.all.filter_map(form => ledger.standing_at(form, entries))}/>
    </div>
  }
}

view Scores(entries: [Entry]) {
  <section class="card chart-card scores-card">
    <header>
      <h2>"Your wholesale scores"</h2>
      <button class="small" on.click={await ask_to_start_afresh()}>"Start afresh"</button>
    </header>
    <p class="muted">
      "Your latest scores out of {top_score}, oldest first, each above its market's number."
    </p>
    <div class="scores" role="group" aria-label="Scores, oldest first">
      for entry in entries {
        figures = "Wholesale {entry.number}: {entry.score().with_noun("point", "points")}"
        <div class="entry" role="img" tabindex="0" aria-label={figures} data-tip={figures}>
          <div class="track">
            <span class="entry-score">{entry.score()}</span>
            <div class="column" style.height="{F64(100 * entry.score()) / F64(top_score)}%"></div>
          </div>
          <span class="entry-number muted">{entry.number}</span>
        </div>
      }
    </div>
  </section>
}

fn ask_to_start_afresh() {
  has_agreed = await dialog.confirm(
    "Start the ledger afresh?",
    detail: "The days that you've finished will no longer show or count in it, and replaying their markets won't enter them again. There's no undo.",
    accept: "Start afresh",
    decline: "Keep it",
    is_destructive: true,
  )

  if has_agreed { game.start_afresh() }
}

data Line { shape: Text, stacks: Int, points: Int, share: Int }
Line is fields.Fields

view Shapes(standings: [Standing]) {
  live lines = standings.map(it => Line {
    shape: it.form.title,
    stacks: it.stacks,
    points: it.points,
    share: it.share,
  })

  live columns = [
    data_table.column("shape", "Shape", cell_class: "wrap"),
    data_table.column("stacks", "Stacks"),
    data_table.column("points", "Points"),
    data_table.column("share", "Inside"),
  ]
  live table = data_table.table(@lines, line => line.shape, @columns)

  <section class="card chart-card shapes">
    <h2 class="fooling">{words.fooled_by(ledger.most_fooling(standings).map(it => it.form))}</h2>
    <data_table.Table table={@table} label="Each shape, sold or whole" cards={false}>
      view cell(line, field) {
        if field == "share" { "{line.share}%" } else { {@table.cell_text(line, field)} }
      }
    </data_table.Table>
    <p class="muted">
      "Points is your median at that shape, sold or whole. Inside is the median share of the hidden fruit that you allowed for."
    </p>
  </section>
}
