import ./place { Packing, Place, Position }
import ./shape { Form, Shape }
import ./sight { disc_at, hides_gap }
import ./street

fn after_selling(shape: Shape, percent: Percent, seed: Int) -> Stack {
  var stack = Stack(shape), rng = random.new(seed)
  serve(edit stack, percent, edit rng)
  stack
}

test "customers take just their share, from none of the stack to all of it" {
  (percent, left) = each((0, 55), (10, 50), (50, 28), (100, 0))
  expect after_selling(Shape { form: :square, side: 5 }, percent, 1).oranges.size == left
}

test "selling more never brings an orange back" (seed: u8) {
  shape = Shape { form: :triangle, side: 6 }
  expect after_selling(shape, 20, seed).oranges.has_all(after_selling(shape, 45, seed).oranges)
}

// This casts a ray through space, and shares nothing with the rule, which works on the picture.
fn blocks_line_of_sight(orange: Position, gap: Position, turn: F64) -> Bool {
  (around, up) = (turn.to_radians(), (24.0).to_radians())
  (x, y, z) = (orange.x - gap.x, orange.y - gap.y, orange.z - gap.z)
  along = (x * around.sin() + y * around.cos()) * up.cos() + z * up.sin()
  along > 0.0 and x * x + y * y + z * z - along * along < 1.0
}

// Customers seldom want an orange that's out of sight, so this tries the rule on its own.
test "every orange that's in the line of sight to a gap is said to hide it" {
  (packing, turn) = each((Packing.square, 33.0), (Packing.triangular, 12.0))
  gap = Place { layer: 0, row: 0, column: 0 }
  for layer in 0..=13 {
    for row in -18..=18 {
      for column in -18..=18 {
        orange = Place { layer, row, column }
        if blocks_line_of_sight(packing.center(orange), packing.center(gap), turn) {
          expect hides_gap(packing, orange, gap)
        }
      }
    }
  }
}

fn expect_gaps_to_show(stack: Stack) {
  packing = stack.packing()
  turn = if packing == :square { 33.0 } else { 12.0 }
  discs = stack.oranges.map(orange => disc_at(packing, orange))
  for gap in stack.gaps() {
    for orange in stack.oranges {
      expect not blocks_line_of_sight(packing.center(orange), packing.center(gap), turn)
    }

    // An orange that was put back there would be counted as in view.
    expect disc_at(packing, gap).is_in_view(discs)
  }
}

type Side = u8 where 2 <= it <= 7

test "a ray from any gap reaches the player's eye" (
  form: Form,
  side: Side,
  sold: Percent,
  seed: u8,
) {
  shape = Shape { form, side, stretch: if form == :ridge { 3 } else { 0 } }
  expect_gaps_to_show(after_selling(shape, sold, seed))
}

test "so it does in the market's own half-sold heaps, which are larger" {
  stack = street.stack_for(each(1..=20), each(5, 8))
  expect not stack.gaps().is_empty()
  expect_gaps_to_show(stack)
}
