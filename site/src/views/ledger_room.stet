// The ledger's latest entries: a chart of their scores, and how the player does at each shape.
// Its page tests are in ../ledger_tests.
import fields
import icons { Icon }
import extra/data_table
import widgets/dialog
import ../game/bookkeeping
import ../game/today
import ../rules/directions { Way }
import ../rules/ledger { Entry }
import ../rules/market { MarketKind, round_count }
import ../rules/shape { Form }
import ../rules/standings { Standing, most_fooling, standing_at }
import ./words

const top_score = 100 * round_count

pub view LedgerRoom(entries: [Entry]) {
  if entries.is_empty() {
    <section class="card chart-card blank">
      <h2>"Your ledger is empty"</h2>
      <Directions way={bookkeeping.way_to_fill} kind={today.market.kind}/>
    </section>
  } else {
    <div class="workspace">
      <Scores entries={entries}/>
      <Shapes standings={Form.all.filter_map(form => standing_at(form, entries))}/>
    </div>
  }
}

// The controls that are named here are in the header, which has a Wholesale button only at a street
// market.
view Directions(way: Way, kind: MarketKind) {
  if way == :none_left {
    <p class="muted">
      "You've finished every wholesale market, and only a first finish is entered, so there's none left to fill it."
    </p>
    return
  }

  <p class="muted">
    "To fill it, finish a day at a wholesale market. "
    if way == :play_on {
      "You're at one now, so go to " <strong>"Market stall"</strong> " and play it to the end."
    } else {
      if kind == :street {
        "Press " <strong>"Wholesale"</strong>
      } else {
        "You've finished this one already, so press " <NewMarket/>
      }
      if way == :draw_twice { " and then " <NewMarket/> }
      " at the top of the page. Then go to " <strong>"Market stall"</strong> " and play that day."
    }
  </p>
  <p class="muted">
    "Your first score at each wholesale market is entered here, so you can see whether your eye improves."
  </p>
}

// That button shows only its icon.
view NewMarket() {
  <strong>"New market " <Icon name={icons.refresh_cw}/></strong>
}

view Scores(entries: [Entry]) {
  <section class="card chart-card scores-card">
    <header>
      <h2>"Your wholesale scores"</h2>
      <button class="small" on.click={await ask_to_start_afresh()}>"Start afresh"</button>
    </header>
    <p class="muted">
      "Your latest scores out of {top_score}, oldest first, each above its market's number."
    </p>
    <div class="scores" role="group" aria-label="Scores, oldest first">
      for entry in entries {
        figures = "Wholesale {entry.number}: {entry.score().with_noun("point", "points")}"
        <div class="entry" role="img" tabindex="0" aria-label={figures} data-tip={figures}>
          <div class="track">
            <span class="entry-score">{entry.score()}</span>
            <div class="column" style.height="{F64(100 * entry.score()) / F64(top_score)}%"></div>
          </div>
          <span class="entry-number muted">{entry.number}</span>
        </div>
      }
    </div>
  </section>
}

fn ask_to_start_afresh() {
  has_agreed = await dialog.confirm(
    "Start the ledger afresh?",
    detail: "The days that you've finished will no longer show or count in it, and replaying their markets won't enter them again. There's no undo.",
    accept: "Start afresh",
    decline: "Keep it",
    is_destructive: true,
  )

  if has_agreed { bookkeeping.start_afresh() }
}

data Line { shape: Text, stacks: Int, points: Int, share: Int }
Line is fields.Fields

view Shapes(standings: [Standing]) {
  live lines = standings.map(it => Line {
    shape: it.form.title,
    stacks: it.stacks,
    points: it.points,
    share: it.share,
  })

  live columns = [
    data_table.column("shape", "Shape", cell_class: "wrap"),
    data_table.column("stacks", "Stacks"),
    data_table.column("points", "Points"),
    data_table.column("share", "Inside"),
  ]
  live table = data_table.table(@lines, line => line.shape, @columns)

  <section class="card chart-card shapes">
    <h2 class="fooling">{words.fooled_by(most_fooling(standings).map(it => it.form))}</h2>
    <data_table.Table table={@table} label="Each shape, sold or whole" cards={false}>
      view cell(line, field) {
        if field == "share" { "{line.share}%" } else { {@table.cell_text(line, field)} }
      }
    </data_table.Table>
    <p class="muted">
      "Points is your median at that shape, sold or whole. Inside is the median share of the hidden fruit that you allowed for."
    </p>
  </section>
}
