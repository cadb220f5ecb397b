// The grocer's sentences.
import ../rules/day { Outcome }
import ../rules/shape { Form, Shape }

pub fn title_of(form: Form, is_part_sold: Bool) -> Text {
  if is_part_sold { "{form.title}, partly sold" } else { form.title }
}

pub fn miss_of(outcome: Outcome) -> Text {
  miss = outcome.guess - outcome.total()
  if miss == 0 {
    "Exactly right!"
  } else if miss < 0 {
    "{-miss} too few"
  } else {
    "{miss} too many"
  }
}

// The sum that gives a layer's total, such as "5 × 8", or "1 + … + 6 − 4" if four have been sold.
pub fn working_of(shape: Shape, layer: Int, total: Int) -> Text {
  (rows, length) = (shape.rows_in(layer), shape.row_length(layer, 0))
  (whole, sum) = if shape.form.has_triangles {
    (rows * (rows + 1) / 2, staircase(rows))
  } else {
    (rows * length, "{rows} × {length}")
  }

  if total < whole { "{sum} − {whole - total}" } else { sum }
}

table staircase(rows: Int) -> Text {
  1    => ""
  2    => "1 + 2"
  3    => "1 + 2 + 3"
  else => "1 + … + {rows}"
}
