// A stack of oranges. The rules are claims on its type, so no other kind of stack can be made.
import ./place { Packing, Place, rests_on }
import ./shape { Shape }
import ./sight { hides_gap }

pub type Stack { pub readonly shape: Shape, pub readonly oranges: Set<Place> }
  claim every orange in @oranges { @shape.holds(orange) }
  // Every orange rests on the table or on a full set of supporting oranges.
  claim every upper in @oranges {
    upper.layer == 0 or every lower: Place {
      if rests_on(@shape.form.packing, upper, lower) { @oranges.has(lower) }
    }
  }
  // Wherever fruit is missing from the shape, the gap shows from the player's viewpoint.
  claim every gap: Place {
    if @shape.holds(gap) and not @oranges.has(gap) {
      every orange in @oranges { not hides_gap(@shape.form.packing, orange, gap) }
    }
  }

pub fn Stack.new(shape: Shape) -> Stack {
  claim result.shape == shape and identical(result.oranges, shape.places())
  claim every place: Place { result.oranges.has(place) == shape.holds(place) }

  Stack { shape, oranges: shape.places() }
}

pub fn Stack.packing(self) -> Packing { @shape.form.packing }

// Whether it has three layers or more.
pub spec fn Stack.is_tall(self) -> Bool {
  any orange in @oranges { orange.layer >= 2 }
}

pub spec fn Stack.is_gap(self, place: Place) -> Bool {
  @shape.holds(place) and not @oranges.has(place)
}

// The places that fruit has been sold from.
pub fn Stack.gaps(self) -> List<Place> {
  claim every place: Place { result.has(place) == @is_gap(place) }

  @shape.places().difference(@oranges).keys()
}

// Takes an orange away, unless it's holding another up or the player couldn't see the gap.
pub fn Stack.sell(edit self, place: Place) -> Bool {
  spec packed = old @packing()
  spec is_free = every other in old @oranges {
    not rests_on(packed, other, place) and not hides_gap(packed, other, place)
  }

  claim result == ((old @oranges).has(place) and is_free)
  claim every other: Place {
    @oranges.has(other) == ((old @oranges).has(other) and not (result and other == place))
  }

  claim @oranges.size == old @oranges.size - if result { 1 } else { 0 }
  claim @shape == old @shape

  packing = @packing()
  if not @oranges.has(place) { return false }
  if packing.loads(place).any(load => @oranges.has(load)) { return false }
  if @oranges.any(orange => hides_gap(packing, orange, place)) { return false }
  @oranges.swap_remove(place)
  true
}

// Whether `lower` is anywhere in the pyramid that reaches from `upper` down to the table.
spec fn is_beneath(packing: Packing, upper: Place, lower: Place) -> Bool {
  depth = upper.layer - lower.layer
  (rows, columns) = (lower.row - upper.row, lower.column - upper.column)
  lower.layer >= 0
    and 0 <= rows <= depth
    and 0 <= columns <= depth
    and (packing == :square or rows + columns <= depth)
}

// No stack has a secret hollow: under any orange it's solid fruit, all the way to the table.
pub proof fn has_no_hollow(stack: Stack, upper: Place, lower: Place) {
  require stack.oranges.has(upper) and is_beneath(stack.packing(), upper, lower)
  claim stack.oranges.has(lower)
  decreases upper.layer

  if upper.layer > lower.layer {
    goes_by_row = lower.row > upper.row
    goes_by_column = lower.column > upper.column and (stack.packing() == :square or not goes_by_row)
    support = Place {
      layer: upper.layer - 1,
      row: upper.row + if goes_by_row { 1 } else { 0 },
      column: upper.column + if goes_by_column { 1 } else { 0 },
    }

    has_no_hollow(stack, support, lower)
  }
}

// Nor is there one behind an orange. From there to the back of its layer, any place that has no
// fruit is a gap that shows.
pub proof fn has_no_hollow_behind(stack: Stack, front: Place, behind: Place) {
  require stack.oranges.has(front) and behind.layer == front.layer
  require 0 <= behind.row <= front.row and 0 <= behind.column <= front.column
  claim stack.oranges.has(behind)
    or (stack.is_gap(behind)
      and every orange in stack.oranges { not hides_gap(stack.packing(), orange, behind) })
}

// Those two stop at the back of each layer. Behind that it's open air, where no orange could have a
// full set of supports.
pub proof fn nothing_rests_further_back(stack: Stack, place: Place) {
  require place.layer > 0 and (place.row < 0 or place.column < 0)

  spec support = Place { ..place, layer: place.layer - 1 }
  claim rests_on(stack.packing(), place, support) and not stack.oranges.has(support)
}
