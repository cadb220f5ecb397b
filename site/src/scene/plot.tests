fn top_for(total: Int, guess: Int) -> Int {
  plot_for([Count { seen: 1, hidden: total - 1 }], [guess], 10).top
}

expect top_for(30, 20) == 30
expect top_for(84, 20) == 100
expect top_for(819, 20) == 1000
expect top_for(84, 140) == 150
expect top_for(84, 9999) == 200
expect plot_for([], [], 10) == Plot { slots: 10, step: 20, top: 100 }
