fn top_for(total: Int, guess: Int) -> Int {
  plot_for([Count { seen: 1, hidden: total - 1 }], [guess], 10).top
}

expect top_for(30, 20) == 30
expect top_for(84, 20) == 100
expect top_for(819, 20) == 1000
expect top_for(84, 140) == 150
expect top_for(84, 9999) == 200
expect plot_for([], [], 10) == Plot { slots: 10, step: 20, top: 100 }

// The digits are 9 high, and a dot or an arrow reaches 8 above its guess and 5 below.
test "a guess's points are above its bar, clear of its dot and inside the chart" {
  total = each(30, 100, 842, 1000)
  for guess in 1..=9999 {
    scales = plot_for([Count { seen: 1, hidden: total - 1 }], [guess], 10)
    (baseline, dot) = (scales.points_y(total, guess), scales.y(guess))
    expect 0.0 < scales.y(total) - baseline < 35.0 and baseline - 9.0 > -headroom
    expect baseline < dot - 8.0 or baseline - 9.0 > dot + 5.0
  }
}
