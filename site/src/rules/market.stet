// A day at the market is ten stacks. A market's kind and number decide them all, so that two people
// can play the same one. A street market's get larger and less regular, and are dealt here.
import json { Json }
import random
import ./customers { Percent }
import ./place { Place }
import ./shape { Form, Shape }
import ./stack { Stack }
import ./wholesale

part proofs/market

pub const round_count = 10

pub type MarketNumber = Int where 1 <= it <= 9999
pub type Round = Int where 0 <= it < round_count

pub fn random_number() -> MarketNumber { 1 + Random.below(9999) }

// `word` comes before a market's number, in a sentence and in a link, and `title` in a heading.
pub table MarketKind | word: Str   | title: Str {
  street             | "market"    | "Market"
  wholesale          | "wholesale" | "Wholesale"
}

pub MarketKind is Json

pub data Market { kind: MarketKind, number: MarketNumber }

pub fn Market.stack_for(self, round: Round) -> Stack {
  // So it shows some fruit and hides some, and an Outcome has room for its count.
  claim result.is_tall() and result.oranges.size <= 9999

  // Each kind's own limits hold too.
  claim if @kind == :street { identical(result, street_stack_for(@number, round)) }
  claim if @kind == :wholesale { identical(result, wholesale.stack_for(@number, round)) }

  match @kind {
    :street => street_stack_for(@number, round)
    :wholesale => wholesale.stack_for(@number, round)
  }
}

// One way to fill a round. The stack's side is between `least` and `most`.
data Plan { form: Form, least: u8, most: u8, sold: Percent = 0 }

table plans_for(round: Round) -> List<Plan> {
  0    => [Plan { form: :square, least: 4, most: 5 }]
  1    => [Plan { form: :triangle, least: 6, most: 8 }]
  2    => [Plan { form: :ridge, least: 5, most: 6 }]
  3    => [Plan { form: :square, least: 7, most: 8 }, Plan { form: :triangle, least: 9, most: 10 }]
  4    => [Plan { form: :steps, least: 10, most: 12 }]
  5    => [Plan { form: :square, least: 9, most: 10, sold: 25 }]
  6    => [Plan { form: :ridge, least: 8, most: 9 }, Plan { form: :triangle, least: 12, most: 13 }]
  7    => [Plan { form: :wedge, least: 16, most: 18 }]
  8    => [
    Plan { form: :ridge, least: 11, most: 12, sold: 50 },
    Plan { form: :square, least: 13, most: 13, sold: 45 },
  ]
  else => [Plan { form: :square, least: 12, most: 13 }, Plan { form: :ridge, least: 10, most: 11 }]
}

pub fn street_stack_for(market: MarketNumber, round: Round) -> Stack {
  // So it shows some fruit and hides some, and an Outcome has room for its count.
  claim result.is_tall() and result.oranges.size <= 9999

  // No stack is more than half sold, and the first four stand free and whole.
  claim 2 * result.oranges.size >= result.shape.size_of_layers(result.shape.side)
  claim if round < 4 {
    not result.shape.form.is_in_corner() and every place: Place { not result.is_gap(place) }
  }

  var rng = random.stream(market, round)
  plan = rng.choice(plans_for(round)) else panic("every round has a plan")
  side = u8(rng.between(plan.least, plan.most))
  stretch = if plan.form == :ridge { u8(rng.between(3, 6)) } else { 0 }

  var stack = Stack(Shape { form: plan.form, side, stretch })
  spec unsold = stack.oranges
  proof is_not_too_large(stack.shape, side)
  prove stack.oranges.has(Place { layer: 2, row: 0, column: 0 })
  if plan.sold > 0 {
    customers.serve(edit stack, rng.between(plan.sold - 5, plan.sold), edit rng)
  }

  proof stays_tall(stack, unsold)
  stack
}
