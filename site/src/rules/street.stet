// A street market's ten stacks. They get larger and less regular through the day, in much the same
// way each time. The market's number decides them all.
import random
import ./customers { Percent }
import ./market { MarketNumber, Round }
import ./place { Place }
import ./shape { Form, Shape }
import ./stack { Stack }

part proofs/street

// A heap's sales may fall this many percentage points short of its plan's `most_sold`.
const sales_leeway = 5

// One way to fill a round. The stack's side is between `least` and `most`.
data Plan { form: Form, least: u8, most: u8, most_sold: Percent = 0 }

table plans_for(round: Round) -> List<Plan> {
  0    => [Plan { form: :square, least: 4, most: 5 }]
  1    => [Plan { form: :triangle, least: 6, most: 8 }]
  2    => [Plan { form: :ridge, least: 5, most: 6 }]
  3    => [Plan { form: :square, least: 7, most: 8 }, Plan { form: :triangle, least: 9, most: 10 }]
  4    => [Plan { form: :steps, least: 10, most: 12 }]
  5    => [Plan { form: :square, least: 9, most: 10, most_sold: 25 }]
  6    => [Plan { form: :ridge, least: 8, most: 9 }, Plan { form: :triangle, least: 12, most: 13 }]
  7    => [Plan { form: :wedge, least: 16, most: 18 }]
  8    => [
    Plan { form: :ridge, least: 11, most: 12, most_sold: 50 },
    Plan { form: :square, least: 13, most: 13, most_sold: 45 },
  ]
  else => [Plan { form: :square, least: 12, most: 13 }, Plan { form: :ridge, least: 10, most: 11 }]
}

pub fn stack_for(number: MarketNumber, round: Round) -> Stack {
  // So it shows some fruit and hides some, and an Outcome has room for its count.
  claim result.is_tall() and result.oranges.size <= 9999

  // No stack is more than half sold, and the first four stand free and whole.
  claim 2 * result.oranges.size >= result.shape.size_of_layers(result.shape.side)
  claim if round < 4 {
    not result.shape.form.is_in_corner() and every place: Place { not result.is_gap(place) }
  }

  var rng = random.stream(number, round)
  plan = rng.choice(plans_for(round)) else panic("every round has a plan")
  side = u8(rng.between(plan.least, plan.most))
  stretch = if plan.form == :ridge { u8(rng.between(3, 6)) } else { 0 }

  var stack = Stack(Shape { form: plan.form, side, stretch })
  spec unsold = stack.oranges
  proof is_not_too_large(stack.shape, side)
  prove stack.oranges.has(Place { layer: 2, row: 0, column: 0 })
  if plan.most_sold > 0 {
    sold = rng.between(plan.most_sold - sales_leeway, plan.most_sold)
    customers.serve(edit stack, sold, edit rng)
  }

  proof stays_tall(stack, unsold)
  stack
}
