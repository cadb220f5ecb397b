// What the player can see. The picture is drawn from these same spots, in this same order, so what
// the rules call visible is what's on the screen.
import ./place { Packing, Place, Position }

part proofs/sight

// An orange's radius in the picture. It's large so that whole numbers are fine enough.
pub const radius = 1000

// A gap shows if no orange in front of it comes this near to its middle.
const gap_clearance = radius + radius / 5

// The player looks down on the table by this many degrees.
const elevation = 24.0

// A point of the picture. y runs down the screen.
pub data Spot { x: Int, y: Int }

// Each stack is turned, by this many degrees, so that two of its faces show.
table turn_of(packing: Packing) -> F64 {
  :square     => 33.0
  :triangular => 12.0
}

pub fn project(packing: Packing, position: Position) -> Spot {
  (turn, tilt) = (turn_of(packing).to_radians(), elevation.to_radians())
  across = position.x * turn.cos() - position.y * turn.sin()
  toward = position.x * turn.sin() + position.y * turn.cos()
  down = toward * tilt.sin() - position.z * tilt.cos()
  Spot { x: in_picture_units(across), y: in_picture_units(down) }
}

fn in_picture_units(radii: F64) -> Int { (radii * F64(radius)).round().to_int_clamped() }

// How far across the picture one layer, one row and one column go.
data Steps { layer: Spot, row: Spot, column: Spot }

const square_steps = steps_of(:square)
const triangular_steps = steps_of(:triangular)

fn steps_of(packing: Packing) -> Steps {
  Steps {
    layer: project(packing, packing.center(Place { layer: 1, row: 0, column: 0 })),
    row: project(packing, packing.center(Place { layer: 0, row: 1, column: 0 })),
    column: project(packing, packing.center(Place { layer: 0, row: 0, column: 1 })),
  }
}

// An orange, or the space for one, as it appears in the picture.
pub data Disc { layer: Int, center: Spot }

pub fn disc_at(packing: Packing, place: Place) -> Disc {
  steps = if packing == :square { square_steps } else { triangular_steps }
  x = place.layer * steps.layer.x + place.row * steps.row.x + place.column * steps.column.x
  y = place.layer * steps.layer.y + place.row * steps.row.y + place.column * steps.column.y
  Disc { layer: place.layer, center: Spot { x, y } }
}

// The layers are drawn from the table up, and each one from its back to its front.
pub fn Disc.is_in_front_of(self, other: Disc) -> Bool {
  @layer > other.layer or (@layer == other.layer and @center.y > other.center.y)
}

fn Disc.is_within(self, distance: Int, spot: Spot) -> Bool {
  (across, down) = (spot.x - @center.x, spot.y - @center.y)
  across * across + down * down < distance * distance
}

// Whether the orange at `orange` would keep the player from seeing a gap at `gap`.
pub fn hides_gap(packing: Packing, orange: Place, gap: Place) -> Bool {
  (near, far) = (disc_at(packing, orange), disc_at(packing, gap))
  near.is_in_front_of(far) and near.is_within(gap_clearance, far.center)
}

// An orange is in view if at least this percentage of its face shows. A glint through a crack
// between two others doesn't count.
pub const least_percent_in_view = 10

// Points that are spread evenly over an orange's face, relative to its center.
const face: List<Spot> = spread_over_face()

fn spread_over_face() -> List<Spot> {
  spacing = radius / 7
  var points = List<Spot>()
  for x in -7..=7 {
    for y in -7..=7 {
      if x * x + y * y < 7 * 7 { points.push(Spot { x: x * spacing, y: y * spacing }) }
    }
  }

  points
}

// Whether `other` is drawn over this point of the disc's face.
spec fn Disc.is_covered_by(self, other: Disc, point: Spot) -> Bool {
  (across, down) = (@center.x + point.x - other.center.x, @center.y + point.y - other.center.y)
  other.is_in_front_of(self) and across * across + down * down < radius * radius
}

spec fn Disc.shows_at(self, discs: [Disc], point: Spot) -> Bool {
  every other in discs { not @is_covered_by(other, point) }
}

// Whether at least a tenth of the disc's face is uncovered.
pub spec fn Disc.shows_among(self, discs: [Disc]) -> Bool {
  10 * face.count(point => @shows_at(discs, point)) >= face.size
}

// Whether the player can see `disc`, which is one of the stack's `discs`.
pub fn Disc.is_in_view(self, discs: [Disc]) -> Bool {
  claim result == @shows_among(discs)

  covers =
    discs.filter(other => other.is_in_front_of(self) and other.is_within(2 * radius, @center))
  prove every point in face {
    every other in discs {
      if @is_covered_by(other, point) { covers.has(other) }
    }
  } by {
    face_is_round()
    covers_are_near(self, other, point)
  }

  prove every point in face { @shows_at(covers, point) == @shows_at(discs, point) }

  showing = face.count(point => {
    spot = Spot { x: @center.x + point.x, y: @center.y + point.y }
    not covers.any(cover => cover.is_within(radius, spot))
  })

  showing * 100 >= face.size * least_percent_in_view
}
