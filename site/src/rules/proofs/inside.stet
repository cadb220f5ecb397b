// Any stack of three layers or more has a skin and an inside, however much of it has been sold.
import ../count { Layer, discs_of, shows }
import ../place { Packing, Place }
import ../shape { Form, Shape }
import ../sight { Disc, disc_at }
import ../stack { Stack, has_no_hollow }

// `layers` is the stack's count.
pub proof fn has_skin_and_inside(stack: Stack, layers: [Layer]) {
  require stack.is_tall()
  require every orange in stack.oranges {
    orange.layer < layers.size
      and (layers[orange.layer].seen.has(orange) or layers[orange.layer].hidden.has(orange))
  }

  require every height, layer in layers { layer.sorts(stack, stack.oranges.keys(), height) }
  claim layers.sum(layer => layer.seen.size) > 0 and layers.sum(layer => layer.hidden.size) > 0

  shows_some(stack)
  if stack.oranges.keys().first_where(orange => orange.layer >= 2) is some(peak) {
    hides_some(stack, peak)
    prove layers[peak.layer - 2].hidden.size > 0
  }

  prove every orange in stack.oranges {
    if shows(stack, orange) { layers[orange.layer].seen.size > 0 }
  }

  prove any layer in layers { layer.seen.size > 0 }
}

proof fn shows_some(stack: Stack) {
  require stack.oranges.size > 0
  claim any orange in stack.oranges { shows(stack, orange) }

  discs = discs_of(stack)
  front = foremost(discs)
  sight.foremost_shows(front, discs)
}

spec fn foremost(discs: [Disc]) -> Disc {
  require discs.size > 0
  claim discs.has(result) and every other in discs { not other.is_in_front_of(result) }

  last = discs[discs.size - 1]
  if discs.size == 1 { return last }
  rest = foremost(discs[..discs.size - 1])
  if last.is_in_front_of(rest) { last } else { rest }
}

// An orange in the third layer or above is the peak of a solid pyramid of three layers, and that
// alone hides the middle of its own back row.
proof fn hides_some(stack: Stack, peak: Place) {
  require stack.oranges.has(peak) and peak.layer >= 2
  claim stack.oranges.has(under(peak, back_middle)) and not shows(stack, under(peak, back_middle))

  packing = stack.packing()
  (places, covers) = model_of(packing)
  small_pyramid_hides(packing)
  buried = under(peak, back_middle)
  has_no_hollow(stack, peak, buried)

  (middle, disc) = (disc_at(packing, back_middle), disc_at(packing, buried))
  prove every i, cover in covers {
    any other in discs_of(stack) { sight.lies_alike(other, disc, cover, middle) }
  } by {
    has_its_like(stack, peak, places[i], cover)
  }

  sight.stays_hidden(middle, covers, disc, discs_of(stack))
}

// Each of the small pyramid's discs has one in the stack that lies the same way.
proof fn has_its_like(stack: Stack, peak: Place, place: Place, cover: Disc) {
  spec packing = stack.packing()

  require stack.oranges.has(peak) and peak.layer >= 2
  require small_pyramid(packing).holds(place) and cover == disc_at(packing, place)

  spec disc = disc_at(packing, under(peak, back_middle))
  spec middle = disc_at(packing, back_middle)
  claim any other in discs_of(stack) { sight.lies_alike(other, disc, cover, middle) }

  has_no_hollow(stack, peak, under(peak, place))
  like = disc_at(packing, under(peak, place))
  prove discs_of(stack).has(like) and sight.lies_alike(like, disc, cover, middle)
}

// Where a place in the small pyramid comes to be, when that pyramid's top is at `peak`.
spec fn under(peak: Place, place: Place) -> Place {
  Place {
    layer: peak.layer - 2 + place.layer,
    row: peak.row + place.row,
    column: peak.column + place.column,
  }
}

fn small_pyramid(packing: Packing) -> Shape {
  Shape { form: if packing == :square { Form.square } else { Form.triangle }, side: 3 }
}

const back_middle = Place { layer: 0, row: 0, column: 1 }

const square_places: List<Place> = small_pyramid(:square).places().keys()
const square_discs: List<Disc> = square_places.map(place => disc_at(:square, place))

const triangular_places: List<Place> = small_pyramid(:triangular).places().keys()
const triangular_discs: List<Disc> = triangular_places.map(place => disc_at(:triangular, place))

spec fn model_of(packing: Packing) -> ([Place], [Disc]) {
  if packing == :square {
    (square_places, square_discs)
  } else {
    (triangular_places, triangular_discs)
  }
}

proof fn small_pyramid_hides(packing: Packing) {
  spec places = model_of(packing).0
  spec discs = model_of(packing).1
  claim not disc_at(packing, back_middle).shows_among(discs)
  claim discs.size == places.size and every i, place in places {
    small_pyramid(packing).holds(place) and discs[i] == disc_at(packing, place)
  }

  square_hides()
  triangular_hides()
}

// The prover works these two out from the constants, a point of the face at a time.
proof fn square_hides() {
  claim not disc_at(:square, back_middle).shows_among(square_discs)
}

proof fn triangular_hides() {
  claim not disc_at(:triangular, back_middle).shows_among(triangular_discs)
}
