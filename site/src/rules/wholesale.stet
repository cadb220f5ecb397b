// A wholesale market's ten stacks. Their sizes are drawn with no regard to their places in the day,
// so there's nothing to learn by heart. The market's number decides them all.
import random { Rng }
import ./customers { Percent }
import ./market { MarketNumber, Round, round_count }
import ./shape { Form, Shape }
import ./stack { Stack }

part proofs/wholesale

// This many stacks open the day, whole and standing free.
const opening_count = 4
const heap_count = 3

// A stack that's yet to be built.
data Lot { shape: Shape, sold: Percent }

fn Lot.whole(self) -> Int { @shape.oranges_in_layers(@shape.side) }
fn Lot.size(self) -> Int { @whole() - @whole() * @sold / 100 }

spec fn Lot.is_within_limits(self) -> Bool {
  30 <= @size() <= 1000
    and @size() > @shape.size_of_layers(2)
    and @shape.side >= 3
    and @sold <= 50
    and (@sold == 0 or 10 * @size() <= 9 * @whole())
}

// A taller triangle would have too many layers to label on a phone.
table longest_side(form: Form) -> Int {
  :square   => 14
  :triangle => 15
  :ridge    => 13
  :steps    => 18
  :wedge    => 21
}

fn draw_lot(form: Form, is_part_sold: Bool, edit rng: Rng) -> Lot {
  claim result.shape.form == form
    and (result.sold > 0) == is_part_sold
    and result.is_within_limits()

  loop {
    side = u8(rng.between(3, longest_side(form)))
    stretch = if form == :ridge { u8(rng.between(3, 6)) } else { 0 }
    sold = if is_part_sold { rng.between(10, 50) } else { 0 }
    lot = Lot { shape: Shape { form, side, stretch }, sold }

    // Sales are rounded down, so they can fall short of a tenth.
    if is_part_sold and 10 * lot.size() > 9 * lot.whole() { continue }

    // With more left than two layers hold, there's a third, and so some fruit is hidden.
    if 30 <= lot.size() <= 1000 and lot.size() > lot.shape.oranges_in_layers(2) { return lot }
  }
}

fn draw_forms(edit rng: Rng) -> List<Form> {
  claim result.size == round_count
  claim every form: Form { result.count(it => it == form) == 2 }
  claim every form in result[..4] { not form.is_in_corner() }

  var forms: List<Form> = [:square, :square, :triangle, :triangle, :ridge, :ridge]
  rng.shuffle(edit forms)
  forms.extend([:steps, :steps, :wedge, :wedge])
  rng.shuffle(edit forms[opening_count..])
  forms
}

fn draw_heaps(edit rng: Rng) -> List<Bool> {
  claim result.size == round_count and result.count(is_heap => is_heap) == 3
  claim every is_heap in result[..4] { not is_heap }

  var is_heap = List.filled_by(round_count, round => round >= round_count - heap_count)
  rng.shuffle(edit is_heap[opening_count..])
  is_heap
}

fn is_varied(sizes: [Int]) -> Bool {
  sizes.all(size => sizes.count(other => other == size) == 1)
    and sizes.count(size => size < 100) >= 2
    and sizes.count(size => size > 600) >= 2
}

// The street markets have the positive seeds.
fn rng_for(number: MarketNumber, index: Int) -> Rng { random.stream(-number, index) }

// About one draw of the sizes in four is varied enough.
fn lots_for(number: MarketNumber) -> List<Lot> {
  claim result.size == round_count
  claim every lot in result { lot.is_within_limits() }
  claim every form: Form { result.count(lot => lot.shape.form == form) == 2 }
  claim every lot in result[..4] { lot.sold == 0 and not lot.shape.form.is_in_corner() }
  claim result.count(lot => lot.sold > 0) == 3
  claim is_varied(result.map(lot => lot.size()))

  var rng = rng_for(number, round_count)
  forms = draw_forms(edit rng)
  is_heap = draw_heaps(edit rng)
  loop {
    var lots = List<Lot>()
    for round, form in forms { lots.push(draw_lot(form, is_heap[round], edit rng)) }
    if is_varied(lots.map(lot => lot.size())) { return lots }
  }
}

pub fn stack_for(number: MarketNumber, round: Round) -> Stack {
  // So it shows some fruit and hides some.
  claim result.is_tall()
  claim 30 <= result.oranges.size <= 1000

  // It's whole, or else a tenth to a half of it has been sold.
  spec whole = result.shape.size_of_layers(result.shape.side)
  spec sold = whole - result.oranges.size
  claim sold == 0 or 2 * sold <= whole <= 10 * sold

  claim result.shape == lots_for(number)[round].shape
    and result.oranges.size == lots_for(number)[round].size()

  lot = lots_for(number)[round]
  var stack = Stack(lot.shape), rng = rng_for(number, round)
  spec unsold = stack.oranges
  if lot.sold > 0 { customers.serve(edit stack, lot.sold, edit rng) }
  proof if not stack.is_tall() {
    pigeonhole(stack.oranges.keys(), place => place, unsold.keys().filter(place => place.layer < 2))
  }

  stack
}
