// The sums that are written under the layers once they're laid out.
import ../rules/shape { Shape }

// The sum that gives a layer's total, such as "5 × 8", or "1 + … + 6 − 4" if four have been sold.
pub fn working_of(shape: Shape, layer: Int, total: Int) -> Text {
  (rows, length) = (shape.rows_in(layer), shape.row_length(layer, 0))
  (whole, sum) = if shape.form.has_triangles {
    (rows * (rows + 1) / 2, staircase(rows))
  } else {
    (rows * length, "{rows} × {length}")
  }

  if total < whole { "{sum} − {whole - total}" } else { sum }
}

table staircase(rows: Int) -> Text {
  1    => ""
  2    => "1 + 2"
  3    => "1 + 2 + 3"
  else => "1 + … + {rows}"
}
