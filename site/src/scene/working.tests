import ../rules/shape { Form }

expect working_of(Shape { form: :square, side: 7 }, 2, 25) == "5 × 5"
expect working_of(Shape { form: :ridge, side: 5, stretch: 3 }, 1, 22) == "4 × 7 − 6"
expect working_of(Shape { form: :steps, side: 7 }, 2, 9) == "3 × 3"
expect working_of(Shape { form: :triangle, side: 7 }, 1, 17) == "1 + … + 6 − 4"
expect working_of(Shape { form: :wedge, side: 6 }, 2, 3) == "1 + 2"

// Works out a sum as a reader would.
fn value_of(working: Str) -> Int {
  (sum, sold) = working.cut_text(" − ")
  whole = match sum.words().list() {
    [] => 1
    [rows, "×", length] => number(rows) * number(length)
    ["1", "+", "…", "+", last] => List.filled_by(number(last), i => i + 1).sum()
    else => sum.split_text(" + ").map(number).sum()
  }

  whole - number(sold else "0")
}

fn number(word: Str) -> Int { word.to_int() else panic("{word} isn't a number") }

test "the sum under a layer comes to what that layer holds, whole or partly sold" {
  shape = Shape { form: each(Form.all), side: each(u8(3), 8, 13) }
  for built in [shape, Shape { ..shape, stretch: if shape.form == :ridge { 5 } else { 0 } }] {
    places = built.places().keys()
    for layer in 0..Int(built.side) {
      whole = places.count(place => place.layer == layer)
      for total in 1..=whole {
        working = working_of(built, layer, total)
        expect value_of(working) == total and working.contains("−") == (total < whole)
      }
    }
  }
}
