// Where an exhibit goes on the stage.
import ./exhibit { Exhibit }
import ./geometry { Bounds, Placement, Point, bounds_of }

pub const stage_width = 800.0
pub const stage_height = 640.0

// The part of the stage that's clear of the awning and the edges.
pub const room = Bounds { left: 24.0, top: 92.0, right: 776.0, bottom: 616.0 }

// A small stack isn't enlarged to fill the stage, so it still looks small.
const largest_radius = 38.0

pub fn camera_for(exhibit: Exhibit) -> Placement {
  var points = exhibit.furniture.mat + exhibit.furniture.slats.flat_map(slat => slat.corners)
  for slice in exhibit.slices { points.extend(slice.standing.corners()) }

  bounds = bounds_of(points)
  scale = min(largest_radius, min(room.width() / bounds.width(), room.height() / bounds.height()))
  spare = room.height() - bounds.height() * scale
  Placement {
    origin: Point {
      x: room.center().x - bounds.center().x * scale,
      y: room.bottom - spare / 3.0 - bounds.bottom * scale,
    },
    scale,
  }
}

// The counter's far edge is a little way behind the mat.
pub fn counter_edge(exhibit: Exhibit, camera: Placement) -> F64 {
  camera.locate(Point { x: 0.0, y: bounds_of(exhibit.furniture.mat).top - 0.8 }).y
}
