// The shapes that the grocer builds, before any fruit is sold.
import json { Json }
import ./place { Packing, Place }

// Each layer's side is `taper` oranges shorter than the one below. A free-standing stack loses half
// an orange on every side. One in a corner loses that at the back, which is the least that leaves
// each orange all its supports, and three times as much at the front, so it leans into the corner.
pub table Form | title: Str           | packing: Packing | taper: Int | has_triangles: Bool {
  square       | "Square pyramid"     | :square          | 1          | false
  triangle     | "Triangular pyramid" | :triangular      | 1          | true
  ridge        | "Long ridge"         | :square          | 1          | false
  steps        | "Corner steps"       | :square          | 2          | false
  wedge        | "Corner wedge"       | :square          | 2          | true
}

pub Form is Json

pub fn Form.is_in_corner(self) -> Bool { self is :steps | :wedge }

// `side` is the number of rows on the table, and each row of a ridge is `stretch` oranges longer.
pub data Shape { form: Form, side: u8, stretch: u8 = 0 }

pub fn Shape.rows_in(self, layer: Int) -> Int { Int(@side) - @form.taper * layer }

pub fn Shape.row_length(self, layer: Int, row: Int) -> Int {
  @rows_in(layer) + Int(@stretch) - if @form.has_triangles { row } else { 0 }
}

pub fn Shape.holds(self, place: Place) -> Bool {
  0 <= place.layer < @side
    and 0 <= place.row < @rows_in(place.layer)
    and 0 <= place.column < @row_length(place.layer, place.row)
}

// How many oranges there are in the first `rows` rows of a layer.
pub spec fn Shape.size_of_rows(self, layer: Int, rows: Int) -> Int {
  rows * (@rows_in(layer) + @stretch) - if @form.has_triangles { rows * (rows - 1) / 2 } else { 0 }
}

// How many there are in the bottom `layers` layers.
pub spec fn Shape.size_of_layers(self, layers: Int) -> Int {
  if layers <= 0 { return 0 }
  @size_of_layers(layers - 1) + @size_of_rows(layers - 1, max(@rows_in(layers - 1), 0))
}

// The same, for code that has to know before it builds the stack.
pub fn Shape.oranges_in_layers(self, layers: u8) -> Int {
  claim result == @size_of_layers(layers)

  var total = 0
  for layer in 0..Int(layers) {
    rows = max(@rows_in(layer), 0)
    total += rows * (rows + @stretch) - if @form.has_triangles { rows * (rows - 1) / 2 } else { 0 }
  }

  total
}

pub fn Shape.places(self) -> Set<Place> {
  claim every place: Place { result.has(place) == @holds(place) }
  claim result.size == @size_of_layers(@side)
  claim if @side >= 2 {
    result.keys().count(place => place.layer < 2) == @size_of_layers(2)
  }

  var places = Set<Place>()
  for layer in 0..Int(@side) {
    invariant places.size == @size_of_layers(layer)
    invariant places.keys().count(p => p.layer < 2) == @size_of_layers(min(layer, 2))

    for row in 0..@rows_in(layer) {
      invariant places.size == @size_of_layers(layer) + @size_of_rows(layer, row)
      invariant places.keys().count(p => p.layer < 2)
        == if layer < 2 { places.size } else { @size_of_layers(2) }

      for column in 0..@row_length(layer, row) {
        invariant every p: Place {
          places.has(p) == (@holds(p) and comes_before(p, layer, row, column))
        }

        invariant places.size == @size_of_layers(layer) + @size_of_rows(layer, row) + column
        invariant places.keys().count(p => p.layer < 2)
          == if layer < 2 { places.size } else { @size_of_layers(2) }

        places.add(Place { layer, row, column })
      }
    }
  }

  places
}

spec fn comes_before(place: Place, layer: Int, row: Int, column: Int) -> Bool {
  if place.layer != layer { return place.layer < layer }
  if place.row != row { place.row < row } else { place.column < column }
}
