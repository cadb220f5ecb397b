// Points and boxes on the screen, where y runs down.

pub data Point { x: F64, y: F64 }

pub fn Point.plus(self, other: Point) -> Point { Point { x: @x + other.x, y: @y + other.y } }
pub fn Point.times(self, factor: F64) -> Point { Point { x: @x * factor, y: @y * factor } }

// The number that's `part` of the way from one to the other.
pub fn blend(from: F64, to: F64, part: F64) -> F64 { from + (to - from) * part }

pub fn Point.toward(self, other: Point, part: F64) -> Point {
  Point { x: blend(@x, other.x, part), y: blend(@y, other.y, part) }
}

// The corners of an SVG polygon.
pub fn polygon(points: [Point]) -> Text {
  points.map(point => "{point.x.round_to(2)},{point.y.round_to(2)}").join(" ")
}

pub data Bounds { left: F64, top: F64, right: F64, bottom: F64 }

// The least box that holds every point, with `margin` to spare on each side.
pub fn bounds_of(points: [Point], margin: F64 = 0.0) -> Bounds {
  require not points.is_empty()

  first = points[0]
  var bounds = Bounds { left: first.x, top: first.y, right: first.x, bottom: first.y }
  for point in points {
    bounds.left = min(bounds.left, point.x - margin)
    bounds.top = min(bounds.top, point.y - margin)
    bounds.right = max(bounds.right, point.x + margin)
    bounds.bottom = max(bounds.bottom, point.y + margin)
  }

  bounds
}

pub fn Bounds.width(self) -> F64 { @right - @left }
pub fn Bounds.height(self) -> F64 { @bottom - @top }

pub fn Bounds.center(self) -> Point {
  Point { x: (@left + @right) / 2.0, y: (@top + @bottom) / 2.0 }
}

pub fn Bounds.corners(self) -> List<Point> {
  [Point { x: @left, y: @top }, Point { x: @right, y: @bottom }]
}

// Where a drawing that's measured in oranges' radii goes on the stage.
pub data Placement { origin: Point, scale: F64 }

pub fn Placement.locate(self, point: Point) -> Point { @origin.plus(point.times(@scale)) }

pub fn Placement.toward(self, other: Placement, part: F64) -> Placement {
  Placement { origin: @origin.toward(other.origin, part), scale: blend(@scale, other.scale, part) }
}

pub fn Placement.transform(self) -> Text {
  "translate({@origin.x.round_to(2)} {@origin.y.round_to(2)}) scale({@scale.round_to(3)})"
}
