// A place to build any stack and take it apart at leisure, with no clock and no score.
import random
import ../rules/count { count_of, layers_of }
import ../rules/customers { Percent }
import ../rules/shape { Form, Shape }
import ../rules/stack { Stack }
import ../scene/exhibit { Exhibit }
import ../scene/timeline
import ./chart { GrowthChart, Sample }
import ./pile { Pile }
import ./scrubber { Scrubber }
import ./stall { Stall }
import ./tally { Tally }
import ./words

const least_side = 3
const most_side = 12

var form = Form.square
var side: u8 = 8
var percent_sold: Percent = 0

// This is where the layers have all been lifted, and are about to spread out.
var percent_apart = 75

fn shape_of(form: Form, side: u8) -> Shape {
  Shape { form, side, stretch: if form == :ridge { 4 } else { 0 } }
}

// The same customers come each time, so the slider sells and returns the same oranges.
fn stack_of(shape: Shape, percent: Percent) -> Stack {
  var stack = Stack(shape), rng = random.new(1)
  customers.serve(edit stack, percent, edit rng)
  stack
}

pub view BackRoom() {
  live shown = Exhibit(stack_of(shape_of(@form, @side), @percent_sold))

  <div class="workspace">
    <div class="stage">
      <Stall label="Oranges: {words.title_of(@form, @shown.sold > 0)}">
        <Pile exhibit={@shown} pose={timeline.pose_by_percent(@percent_apart, @shown.slices.size)}/>
      </Stall>
      <Scrubber percent={edit @percent_apart}/>
    </div>
    <div class="sidebar">
      <section class="card controls" aria-label="Build a stack">
        <Controls/>
        <dl class="figures"><Tally counts={[@shown.count]}/></dl>
      </section>
      <Growth/>
    </div>
  </div>
}

view Controls() {
  <label for="shape">"Shape"</label>
  <select id="shape" value={edit @form}>
    for choice in Form.all { <option value={choice.name}>{choice.title}</option> }
  </select>
  <label for="side">"Rows"</label>
  <input id="side" type="range" min={least_side} max={most_side} value={edit @side}/>
  <output for="side">{@side}</output>
  <label for="sold">"Sold"</label>
  <input id="sold" type="range" min="0" max="60" step="5" value={edit @percent_sold}/>
  <output for="sold">"{@percent_sold}%"</output>
}

fn sample_of(form: Form, rows: Int) -> Sample {
  Sample { rows, count: count_of(layers_of(Stack(shape_of(form, u8(rows))))) }
}

view Growth() {
  live samples = List.filled_by(most_side - least_side + 1, i => sample_of(@form, least_side + i))
  live half = @samples[most_side / 2 - least_side].count
  live full = @samples[most_side - least_side].count

  <section class="card chart-card" aria-label="How it grows">
    <h2>"The inside outgrows the skin"</h2>
    <p class="evidence muted">
      "Before any is sold, going from {most_side / 2} rows to {most_side} puts {times(@half.seen, @full.seen)} as much in view, and hides {times(@half.hidden, @full.hidden)} as much."
    </p>
    <GrowthChart
      label="Whole stacks of {least_side} to {most_side} rows, which hold {@samples.map(it => "{it.count.total()}").join(", ")}"
      samples={@samples}
      current_rows={@side}
    />
  </section>
}

fn times(before: Int, after: Int) -> Text { "{(F64(after) / F64(before)).to_fixed(1)} times" }
