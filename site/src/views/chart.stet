// A bar for each stack, with its skin below and its inside above, and a line through any guesses.
import ../rules/count { Count }
import ../scene/geometry { Point, polygon }
import ../scene/plot { Plot, area, chart_height, chart_width }

// The lists fill the slots from the left. Every bar has a name, and every guess has its points.
pub view Chart(
  label: Str,
  slots: Int,
  names: [Int],
  bars: [Count],
  guesses: [Int] = [],
  points: [Int] = [],
  current: Int? = none,
) {
  live scales = plot.plot_for(bars, guesses, slots)
  live above = if current is none { plot.headroom } else { 0.0 }

  <svg
    class="chart"
    viewBox="0 {0.0 - @above} {chart_width} {chart_height + @above}"
    role="group"
    aria-label={label}
  >
    for level in 0..=@scales.top by @scales.step {
      <path class="rule" d="M {area.left} {@scales.y(level)} H {area.right}"/>
      <text class="level" aria-hidden="true" x={area.left - 6.0} y={@scales.y(level) + 4.0}>
        {level}
      </text>
    }
    for slot, name in names key slot {
      <text
        class="name"
        aria-hidden="true"
        class.current={current == slot}
        x={@scales.x(slot)}
        y={area.bottom + 16.0}
      >
        {name}
      </text>
    }
    for slot, bar in bars key names[slot] {
      <Bar
        scales={@scales}
        slot={slot}
        bar={bar}
        guess={guesses.get(slot)}
        caption={points.get(slot)
          .map(earned => "Stack {names[slot]}, {earned.with_noun("point", "points")}.")}
        is_faded={current is some(chosen) and chosen != slot}
      />
    }
    <GuessLine scales={@scales} guesses={guesses}/>
    for slot, earned in points key slot {
      <text
        class="points"
        aria-hidden="true"
        x={@scales.x(slot)}
        y={@scales.points_y(bars[slot].total(), guesses[slot])}
      >
        {earned}
      </text>
    }
  </svg>
  <ul class="legend">
    <li class="seen">"In view: the skin"</li>
    <li class="inside">"Hidden: the inside"</li>
    if current is none { <li class="guessed">"Guess and points"</li> }
  </ul>
}

// `caption` tells a screen reader what's written above and below the bar.
view Bar(scales: Plot, slot: Int, bar: Count, guess: Int?, caption: Text?, is_faded: Bool) {
  live width = 0.7 * scales.slot_width()
  live left = scales.x(slot) - @width / 2.0
  live sum = "{bar.seen} in view + {bar.hidden} hidden = {bar.total()}"
  live figures = if guess is some(number) { "{@sum}. You said {number}." } else { @sum }

  <g
    class="bar"
    class.faded={is_faded}
    role="img"
    tabindex="0"
    aria-label={if caption is some(text) { "{text} {@figures}" } else { @figures }}
    data-tip={@figures}
  >
    <rect
      class="inside"
      x={@left}
      width={@width}
      y={scales.y(bar.total())}
      height={scales.height_of(bar.hidden)}
    />
    <rect
      class="seen"
      x={@left}
      width={@width}
      y={scales.y(bar.seen)}
      height={scales.height_of(bar.seen)}
    />
  </g>
}

view GuessLine(scales: Plot, guesses: [Int]) {
  live points =
    List.filled_by(guesses.size, slot => Point { x: scales.x(slot), y: scales.y(guesses[slot]) })

  <g class="guesses">
    <polyline points={polygon(@points)}/>
    for slot, point in @points key slot {
      if guesses[slot] > scales.top {
        <path class="off-scale" d="M {point.x} {point.y - 8.0} l 7 12 h -14 z"/>
      } else {
        <circle cx={point.x} cy={point.y} r="4.5"/>
      }
    }
  </g>
}
