// Where an orange can sit, and which oranges hold it up.

// Layer 0 is on the table. Rows and columns are counted from a layer's far corner.
pub data Place { layer: Int, row: Int, column: Int }

// An orange sits in the pocket between four others if they're in a square grid, or between three
// if their rows are staggered.
pub type Packing = square | triangular

// Whether `lower` is one of the full set of supports that an orange at `upper` needs.
pub spec fn rests_on(packing: Packing, upper: Place, lower: Place) -> Bool {
  (rows, columns) = (lower.row - upper.row, lower.column - upper.column)
  lower.layer == upper.layer - 1
    and 0 <= rows <= 1
    and 0 <= columns <= 1
    and (packing == :square or rows + columns <= 1)
}

// The places where an orange would rest on this one.
pub fn Packing.loads(self, place: Place) -> List<Place> {
  claim every upper: Place { result.has(upper) == rests_on(self, upper, place) }

  (layer, row, column) = (place.layer + 1, place.row, place.column)
  var loads: List<Place> = [
    Place { layer, row, column },
    Place { layer, row: row - 1, column },
    Place { layer, row, column: column - 1 },
  ]

  if self == :square {
    loads.push(Place { layer, row: row - 1, column: column - 1 })
  }

  loads
}

// A position in space, measured in oranges' radii. x runs along a row, y runs toward the front of
// the table, and z is up.
pub data Position { x: F64, y: F64, z: F64 }

pub fn Packing.center(self, place: Place) -> Position {
  (layer, row, column) = (F64(place.layer), F64(place.row), F64(place.column))
  match self {
    :square => Position { x: 2.0 * column + layer, y: 2.0 * row + layer, z: (2.0).sqrt() * layer }
    :triangular => Position {
      x: 2.0 * column + row + layer,
      y: (3.0).sqrt() * (row + layer / 3.0),
      z: (8.0 / 3.0).sqrt() * layer,
    }
  }
}
