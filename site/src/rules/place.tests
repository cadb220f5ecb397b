fn distance(a: Position, b: Position) -> F64 { (a.x - b.x).hypot(a.y - b.y).hypot(a.z - b.z) }

test "an orange overlaps no other, and the ones that touch it from above are just its loads" {
  packing = each(Packing.square, Packing.triangular)
  place = Place { layer: 3, row: 4, column: 5 }
  for layer in 0..7 {
    for row in 0..10 {
      for column in 0..10 {
        other = Place { layer, row, column }
        if other == place { continue }
        apart = distance(packing.center(place), packing.center(other))
        expect apart > 1.999
        expect (apart < 2.001 and layer > 3) == packing.loads(place).has(other)
      }
    }
  }
}

expect Packing.square.loads(Place { layer: 0, row: 1, column: 1 }).size == 4
expect Packing.triangular.loads(Place { layer: 0, row: 1, column: 1 }).size == 3
