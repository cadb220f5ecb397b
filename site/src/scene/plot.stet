// The scales of the bar chart.
import ../rules/count { Count }
import ../rules/day { Outcome }
import ../rules/market { MarketKind }
import ./geometry { Bounds }

pub const chart_width = 380.0
pub const chart_height = 190.0
pub const area = Bounds { left: 34.0, top: 10.0, right: 378.0, bottom: 170.0 }

// A bar that reaches the top of the chart has its points this far above.
pub const headroom = 12.0

const most_steps = 5

// There are `slots` places for bars. The axis goes from 0 to `top`, with a line at each `step`.
pub data Plot { slots: Int, step: Int, top: Int }

// The axis makes room for the guesses, but not so much that a wild one would flatten the bars.
pub fn plot_for(bars: [Count], guesses: [Int], slots: Int) -> Plot {
  tallest = bars.map(bar => bar.total()).max() else 100
  highest = max(tallest, min(guesses.max() else 0, 2 * tallest))
  step = round_step(highest.ceil_div(most_steps))
  Plot { slots, step, top: highest.ceil_div(step) * step }
}

// The least of 1, 2, 5, 10, 20, 50 and so on that's at least `size`.
fn round_step(size: Int) -> Int {
  var power = 1
  while 5 * power < size { power *= 10 }
  if size <= power { power } else if size <= 2 * power { 2 * power } else { 5 * power }
}

pub fn Plot.slot_width(self) -> F64 { area.width() / F64(@slots) }

pub fn Plot.x(self, slot: Int) -> F64 {
  (area.left + (F64(slot) + 0.5) * @slot_width()).round_to(1)
}

// A number that's off the scale is held at the top.
pub fn Plot.height_of(self, oranges: Int) -> F64 {
  (area.height() * F64(min(oranges, @top)) / F64(@top)).round_to(1)
}

pub fn Plot.y(self, oranges: Int) -> F64 { (area.bottom - @height_of(oranges)).round_to(1) }

// The baseline of a guess's points. They stand on its bar, unless its dot is in the way.
pub fn Plot.points_y(self, total: Int, guess: Int) -> F64 {
  (bar, dot) = (@y(total), @y(guess))
  if bar - dot > 22.0 { bar - 4.0 } else { min(bar - 4.0, dot - 10.0) }
}

// The rounds that have been played, in the order that their bars stand in.
pub fn rounds_in_order(kind: MarketKind, outcomes: [Outcome]) -> List<Int> {
  claim is_permutation(result, range_list(0, outcomes.size))
  claim every i in 1..result.size {
    match kind {
      :street => result[i - 1] < result[i]
      :wholesale => outcomes[result[i - 1]].total() <= outcomes[result[i]].total()
    }
  }

  rounds = List.filled_by(outcomes.size, round => round)
  if kind == :street { rounds } else { rounds.sorted_by(round => outcomes[round].total()) }
}
