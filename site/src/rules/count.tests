import ./shape { Shape }

test "a square pyramid shows its two near faces, and hides a smaller pyramid behind them" {
  side: u8 = each(3, 5, 9, 13)
  layers = layers_of(Stack(Shape { form: :square, side }))
  expect layers.size == side
  for height, layer in layers {
    width = Int(side) - height
    expect (layer.seen.size, layer.hidden.size) == (2 * width - 1, (width - 1) * (width - 1))
  }
}

test "a triangular pyramid shows its two near faces too" {
  side: u8 = each(4, 7, 14)
  n = Int(side)
  expect count_of(layers_of(Stack(Shape { form: :triangle, side })))
    == Count { seen: n * n, hidden: (n - 2) * (n - 1) * n / 6 }
}

test "a sale leaves a gap in its layer, and uncovers what was under it" {
  var stack = Stack(Shape { form: :square, side: 3 })
  corner = Place { layer: 1, row: 1, column: 1 }
  expect stack.sell(Place { layer: 2, row: 0, column: 0 }) and stack.sell(corner)
  layers = layers_of(stack)
  expect layers.map(layer => layer.total()) == [9, 3]
  expect layers[1].gaps == [corner] and layers[0].gaps.is_empty()
  expect layers[1].hidden.is_empty()
  expect layers[0].seen.has(Place { layer: 0, row: 1, column: 1 })
}
