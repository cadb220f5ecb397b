// Lemmas about the sizes of a street market's stacks.
part of street

proof fn is_not_too_large(shape: Shape, layers: Int) {
  require shape.side <= 18 and shape.stretch <= 6 and 0 <= layers <= shape.side
  claim shape.size_of_layers(layers) <= layers * 18 * 24

  if layers > 0 { is_not_too_large(shape, layers - 1) }
}

// A pyramid's bottom layers are the whole pyramid, less the smaller one above them.
proof fn cannonballs(shape: Shape, layers: Int) {
  require shape.form is :square | :ridge and 0 <= layers <= shape.side

  spec n = Int(shape.side)
  spec m = n - layers
  claim 6 * shape.size_of_layers(layers)
    == n * (n + 1) * (2 * n + 1 + 3 * shape.stretch) - m * (m + 1) * (2 * m + 1 + 3 * shape.stretch)

  if layers > 0 { cannonballs(shape, layers - 1) }
}

// More is left of a partly sold heap than its bottom two layers hold. `unsold` is what it first
// had.
proof fn stays_tall(stack: Stack, unsold: Set<Place>) {
  require every orange in stack.oranges { unsold.has(orange) }
  require unsold.keys().count(place => place.layer < 2) == stack.shape.size_of_layers(2)

  spec shape = stack.shape
  spec whole = shape.size_of_layers(shape.side)
  claim if shape.form is :square | :ridge
      and 9 <= shape.side <= 13
      and shape.stretch <= 6
      and 100 * stack.oranges.size >= (if shape.side < 11 { 75 } else { 50 }) * whole {
    stack.is_tall()
  }

  if not stack.is_tall()
      and shape.form is :square | :ridge
      and 9 <= shape.side <= 13
      and shape.stretch <= 6 {
    low = unsold.keys().filter(place => place.layer < 2)
    pigeonhole(stack.oranges.keys(), place => place, low)
    prove stack.oranges.size <= shape.size_of_layers(2)
    cannonballs(shape, 2)
    cannonballs(shape, shape.side)
    cases shape.side == 9, shape.side == 10, shape.side == 11, shape.side == 12, shape.side == 13
  }
}
