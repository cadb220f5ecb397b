// A stack that's been counted and made ready to draw. It's measured in oranges' radii.
import ../rules/count { Count, Layer }
import ../rules/day { Guess, Outcome }
import ../rules/dealer
import ../rules/proofs/inside
import ../rules/market { Market, Round }
import ../rules/place { Packing, Place }
import ../rules/shape { Shape }
import ../rules/sight
import ../rules/stack { Stack }
import ./furniture { Furniture, in_radii }
import ./geometry { Bounds, Point, bounds_of }
import ./lighting { Shade }
import ./timeline { Pose }

pub type Kind = seen | hidden | gap

// An orange, or the gap that one left. `flat` is where it is when its layer is seen from above.
pub data Fruit {
  place: Place,
  kind: Kind,
  standing: Point,
  flat: Point,
  stalk: Point,
  shade: Shade,
}

pub fn Fruit.at(self, spread: F64) -> Point { @standing.toward(@flat, spread) }

// One layer. Its fruit is in the order that it's drawn in, from the back to the front.
pub type Slice {
  pub readonly fruit: List<Fruit>,
  pub readonly count: Count,
  pub readonly standing: Bounds,
  pub readonly flat: Bounds,
}
  // A layer's figures count the fruit that's drawn in it, and leave out its gaps.
  claim @count.seen == @fruit.count(each => each.kind == :seen)
  claim @count.hidden == @fruit.count(each => each.kind == :hidden)

pub type Exhibit {
  pub readonly shape: Shape,
  pub readonly slices: List<Slice>,
  pub readonly count: Count,
  pub readonly sold: Int,
  pub readonly furniture: Furniture,
}
  claim @slices.size <= @shape.side
  // The layers' figures add up to the whole stack's.
  claim @count.seen == @slices.sum(slice => slice.count.seen)
  claim @count.hidden == @slices.sum(slice => slice.count.hidden)

// Whether that kind of thing is what the stack has at `place`.
spec fn is_at(stack: Stack, place: Place, kind: Kind) -> Bool {
  match kind {
    :seen => stack.oranges.has(place) and count.shows(stack, place)
    :hidden => stack.oranges.has(place) and not count.shows(stack, place)
    :gap => stack.is_gap(place)
  }
}

// Whether this stands just where the rules of sight take it to be.
spec fn Fruit.is_in_place(self, packing: Packing) -> Bool {
  opaque
  identical(@standing, in_radii(sight.disc_at(packing, @place).center))
}

// Whether nothing is drawn over fruit that the rules of sight put in front of it.
spec fn Slice.is_back_to_front(self, packing: Packing) -> Bool {
  every i in 1..@fruit.size {
    (earlier, later) = (@fruit[i - 1].place, @fruit[i].place)
    sight.disc_at(packing, earlier).center.y <= sight.disc_at(packing, later).center.y
  }
}

spec fn Slice.draws(self, place: Place) -> Bool {
  any each in @fruit { each.place == place }
}

pub fn Exhibit.new(stack: Stack) -> Exhibit {
  // This is the answer that the player is given.
  claim result.count.total() == stack.oranges.size
  claim if stack.is_tall() { result.count.seen > 0 and result.count.hidden > 0 }
  claim result.shape == stack.shape and result.sold == stack.gaps().size

  // Every orange is drawn, in its own layer. So it's drawn just once, since each layer draws as
  // many as it holds.
  claim every height, slice in result.slices {
    slice.count.total() == stack.oranges.keys().count(orange => orange.layer == height)
  }

  claim every height, slice in result.slices {
    every each in slice.fruit {
      each.place.layer == height
        and is_at(stack, each.place, each.kind)
        and each.is_in_place(stack.packing())
    }
  }

  claim every slice in result.slices { slice.is_back_to_front(stack.packing()) }
  claim every orange in stack.oranges {
    orange.layer < result.slices.size and result.slices[orange.layer].draws(orange)
  }

  layers = count.layers_of(stack)
  proof if stack.is_tall() { inside.has_skin_and_inside(stack, layers) }
  prove every height, layer in layers {
    every place: Place {
      every kind: Kind {
        if is_listed(layer, place, kind) { place.layer == height and is_at(stack, place, kind) }
      }
    }
  }

  Exhibit {
    shape: stack.shape,
    slices: layers.map(layer => slice_of(stack, layer)),
    count: count.count_of(layers),
    sold: stack.gaps().size,
    furniture: furniture.furniture_for(stack.shape),
  }
}

// What's recorded of a guess at this stack, which the score, the chart and the receipt all go by.
pub fn Exhibit.outcome_of(self, guess: Guess) -> Outcome {
  claim result.seen == @count.seen and result.hidden == @count.hidden and result.guess == guess
  claim result.form == @shape.form and result.is_part_sold == (@sold > 0)

  Outcome {
    form: @shape.form,
    is_part_sold: @sold > 0,
    seen: @count.seen,
    hidden: @count.hidden,
    guess,
  }
}

// Every stack of every market shows some fruit and hides some, so any guess at it can be recorded.
pub proof fn any_guess_can_be_recorded(market: Market, round: Round, guess: Guess) {
  claim if Exhibit(dealer.stack_for(market, round)) returns exhibit {
    exhibit.count.seen > 0 and exhibit.count.hidden > 0 and exhibit.outcome_of(guess) returns _
  }
}

// The number of layers above this one.
pub fn Exhibit.depth_of(self, height: Int) -> Int { @slices.size - 1 - height }

// The layers that have been counted so far, from the top down.
pub fn Exhibit.counted_in(self, pose: Pose) -> List<Count> {
  claim result.size <= @slices.size
  claim every depth, counted in result { counted == @slices[@slices.size - 1 - depth].count }
  claim every depth in 0..@slices.size { pose.is_counted(depth) == (depth < result.size) }
  claim if result.size == @slices.size { count.sum_of(result) == @count }

  var counts = List<Count>()
  for height, slice in reverse @slices {
    invariant counts.size <= @slices.size - height
    invariant every depth, counted in counts { counted == @slices[@slices.size - 1 - depth].count }
    invariant every depth in 0..@slices.size - height {
      pose.is_counted(depth) == (depth < counts.size)
    }

    invariant if counts.size == @slices.size - height {
      counts.sum(it => it.seen) == @slices[height..].sum(it => it.count.seen)
        and counts.sum(it => it.hidden) == @slices[height..].sum(it => it.count.hidden)
    }

    if pose.is_counted(@depth_of(height)) { counts.push(slice.count) }
  }

  counts
}

// When a count ends, the figures that the player reads have every layer, and add up to the answer.
pub proof fn count_ends_at_the_answer(exhibit: Exhibit) {
  spec layer_count = exhibit.slices.size
  spec counts =
    exhibit.counted_in(timeline.pose_at(timeline.count_length(layer_count), layer_count))
  claim counts.size == layer_count and count.sum_of(counts) == exhibit.count

  timeline.counts_every_layer(u8(layer_count))
}

// A place in a layer, and what's there.
data Cell { place: Place, kind: Kind }

spec fn is_listed(layer: Layer, place: Place, kind: Kind) -> Bool {
  match kind {
    :seen => layer.seen.has(place)
    :hidden => layer.hidden.has(place)
    :gap => layer.gaps.has(place)
  }
}

// The cells go from the back of the layer to its front.
fn cells_of(packing: Packing, layer: Layer) -> List<Cell> {
  claim result.count(cell => cell.kind == :seen) == layer.seen.size
  claim result.count(cell => cell.kind == :hidden) == layer.hidden.size
  claim every cell: Cell { result.has(cell) == is_listed(layer, cell.place, cell.kind) }
  claim every i in 1..result.size {
    nearness(packing, result[i - 1].place) <= nearness(packing, result[i].place)
  }

  var cells = layer.seen.map(place => Cell { place, kind: :seen })
    + layer.hidden.map(place => Cell { place, kind: :hidden })
    + layer.gaps.map(place => Cell { place, kind: :gap })
  cells.sort_by(cell => nearness(packing, cell.place))
  cells
}

fn nearness(packing: Packing, place: Place) -> Int { sight.disc_at(packing, place).center.y }

fn slice_of(stack: Stack, layer: Layer) -> Slice {
  claim result.count == Count { seen: layer.seen.size, hidden: layer.hidden.size }
  claim every each in result.fruit {
    is_listed(layer, each.place, each.kind) and each.is_in_place(stack.packing())
  }

  claim every place in layer.seen { result.draws(place) }
  claim every place in layer.hidden { result.draws(place) }
  claim result.is_back_to_front(stack.packing())

  cells = cells_of(stack.packing(), layer)
  fruit = cells.map(cell => fruit_at(stack, cell.place, cell.kind))
  prove every i, cell in cells {
    fruit[i].place == cell.place
      and fruit[i].kind == cell.kind
      and fruit[i].is_in_place(stack.packing())
  }

  prove every place in layer.seen { cells.has(Cell { place, kind: :seen }) }
  prove every place in layer.hidden { cells.has(Cell { place, kind: :hidden }) }
  Slice {
    standing: bounds_of(
      fruit.filter(each => each.kind != :gap).map(each => each.standing),
      margin: 1.0,
    ),
    flat: bounds_of(fruit.map(each => each.flat), margin: 1.0),
    count: Count { seen: layer.seen.size, hidden: layer.hidden.size },
    fruit,
  }
}

fn fruit_at(stack: Stack, place: Place, kind: Kind) -> Fruit {
  claim result.place == place and result.kind == kind
  claim result.is_in_place(stack.packing())

  // Each stalk points its own way, so that the fruit doesn't look stamped out.
  tilt = F64((place.layer * 53 + place.row * place.row * 29 + place.column * 71) % 130) - 65.0
  stalk = Point { x: tilt.to_radians().sin(), y: -tilt.to_radians().cos() }.times(0.58)
  standing = in_radii(sight.disc_at(stack.packing(), place).center)
  center = stack.packing().center(place)
  flat = Point { x: center.x, y: center.y }
  Fruit { place, kind, standing, flat, stalk, shade: lighting.shade_of(stack, place) }
}
