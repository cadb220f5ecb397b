// The day's chart and the back room's. Both have a bar for each stack, with its skin below and its
// inside above.
import ../rules/count { Count }
import ../rules/day { Outcome }
import ../rules/market { MarketKind, round_count }
import ../scene/geometry { Point, polygon }
import ../scene/plot { Plot, area, chart_height, chart_width }
import ./words

// How the day's stack of that number went.
data Played { key number: Int, outcome: Outcome }

fn count_in(outcome: Outcome) -> Count { Count { seen: outcome.seen, hidden: outcome.hidden } }

// The stacks that have been guessed fill the slots from the left. A line runs through the guesses,
// and each has its points.
pub view DayChart(kind: MarketKind, outcomes: [Outcome]) {
  live stacks = plot.rounds_in_order(kind, outcomes)
    .map(round => Played { number: round + 1, outcome: outcomes[round] })
  live charted = @stacks.map(it => it.outcome)
  live guesses = @charted.map(it => it.guess)
  live scales = plot.plot_for(@charted.map(count_in), @guesses, round_count)

  <Frame label={words.chart_in_words(@charted)} scales={@scales} headroom={plot.headroom}>
    for slot, stack in @stacks key slot { <Name x={@scales.x(slot)} name={stack.number}/> }

    // At a wholesale market there's no telling which stack an empty slot is for.
    if kind == :street {
      for slot in @stacks.size..round_count { <Name x={@scales.x(slot)} name={slot + 1}/> }
    }
    for slot, stack in @stacks {
      <Bar
        scales={@scales}
        slot={slot}
        bar={count_in(stack.outcome)}
        guess={stack.outcome.guess}
        caption="Stack {stack.number}, {stack.outcome.points().with_noun("point", "points")}."
      />
    }
    <GuessLine scales={@scales} guesses={@guesses}/>
    for slot, outcome in @charted key slot {
      <text
        class="points"
        aria-hidden="true"
        x={@scales.x(slot)}
        y={@scales.points_y(outcome.total(), outcome.guess)}
      >
        {outcome.points()}
      </text>
    }
  </Frame>
  <ul class="legend"><BarColors/><li class="guessed">"Guess and points"</li></ul>
}

// A whole stack with that many rows.
pub data Sample { key rows: Int, count: Count }

// One shape at several sizes, of which the one with `current_rows` stands out.
pub view GrowthChart(label: Str, samples: [Sample], current_rows: Int) {
  live scales = plot.plot_for(samples.map(it => it.count), [], samples.size)

  <Frame label={label} scales={@scales}>
    for slot, sample in samples {
      <Name x={@scales.x(slot)} name={sample.rows} is_current={sample.rows == current_rows}/>
    }
    for slot, sample in samples {
      <Bar scales={@scales} slot={slot} bar={sample.count} is_faded={sample.rows != current_rows}/>
    }
  </Frame>
  <ul class="legend"><BarColors/></ul>
}

// The picture and its axis. `headroom` is extra space above the axis's top.
view Frame(label: Str, scales: Plot, headroom: F64 = 0.0, children: view()) {
  <svg
    class="chart"
    viewBox="0 {0.0 - headroom} {chart_width} {chart_height + headroom}"
    role="group"
    aria-label={label}
  >
    for level in 0..=scales.top by scales.step {
      <path class="rule" d="M {area.left} {scales.y(level)} H {area.right}"/>
      <text class="level" aria-hidden="true" x={area.left - 6.0} y={scales.y(level) + 4.0}>
        {level}
      </text>
    }
    children()
  </svg>
}

view Name(x: F64, name: Int, is_current: Bool = false) {
  <text class="name" aria-hidden="true" class.current={is_current} x={x} y={area.bottom + 16.0}>
    {name}
  </text>
}

view BarColors() {
  <li class="seen">"In view: the skin"</li>
  <li class="inside">"Hidden: the inside"</li>
}

// `caption` tells a screen reader what's written above and below the bar.
view Bar(
  scales: Plot,
  slot: Int,
  bar: Count,
  guess: Int? = none,
  caption: Text? = none,
  is_faded: Bool = false,
) {
  live width = 0.7 * scales.slot_width()
  live left = scales.x(slot) - @width / 2.0
  live sum = "{bar.seen} in view + {bar.hidden} hidden = {bar.total()}"
  live figures = if guess is some(number) { "{@sum}. You said {number}." } else { @sum }

  <g
    class="bar"
    class.faded={is_faded}
    role="img"
    tabindex="0"
    aria-label={if caption is some(text) { "{text} {@figures}" } else { @figures }}
    data-tip={@figures}
  >
    <rect
      class="inside"
      x={@left}
      width={@width}
      y={scales.y(bar.total())}
      height={scales.height_of(bar.hidden)}
    />
    <rect
      class="seen"
      x={@left}
      width={@width}
      y={scales.y(bar.seen)}
      height={scales.height_of(bar.seen)}
    />
  </g>
}

view GuessLine(scales: Plot, guesses: [Int]) {
  live points =
    List.filled_by(guesses.size, slot => Point { x: scales.x(slot), y: scales.y(guesses[slot]) })

  <g class="guesses">
    <polyline points={polygon(@points)}/>
    for slot, point in @points key slot {
      if guesses[slot] > scales.top {
        <path class="off-scale" d="M {point.x} {point.y - 8.0} l 7 12 h -14 z"/>
      } else {
        <circle cx={point.x} cy={point.y} r="4.5"/>
      }
    }
  </g>
}
