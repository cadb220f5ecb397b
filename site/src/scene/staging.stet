// Where each part of an exhibit goes on the stage, as it stands and as it's lifted apart.
import ./exhibit { Exhibit }
import ./geometry { Bounds, Placement, Point, bounds_of }
import ./timeline { Pose }

pub const stage_width = 800.0
pub const stage_height = 640.0

// The part of the stage that's clear of the awning and the edges.
const room = Bounds { left: 24.0, top: 88.0, right: 776.0, bottom: 620.0 }

// A small stack isn't enlarged to fill the stage, so it still looks small.
const largest_radius = 38.0

// Where one layer goes, and the middle of its label.
pub data Berth { placement: Placement, label: Point }

pub data Scene { furniture: Placement, counter_edge: F64, berths: List<Berth> }

pub fn scene_for(exhibit: Exhibit, pose: Pose) -> Scene {
  rises = rises_of(exhibit, pose)
  camera = camera_for(exhibit, rises)
  var berths = List<Berth>()
  for height, slice in exhibit.slices {
    placement = Placement { origin: camera.locate(rises[height]), scale: camera.scale }
    edge = placement.locate(Point { x: slice.standing.right, y: slice.standing.center().y })
    berths.push(Berth { placement, label: Point { x: min(edge.x + 36.0, room.right), y: edge.y } })
  }

  // The counter's far edge is a little way behind the mat.
  behind = Point { x: 0.0, y: bounds_of(exhibit.furniture.mat).top - 0.8 }
  Scene { furniture: camera, counter_edge: camera.locate(behind).y, berths }
}

// How far each layer has moved. It carries those above it, and rises further off a broad layer.
fn rises_of(exhibit: Exhibit, pose: Pose) -> List<Point> {
  var rises = List<Point>(), rise = 0.0
  for height, slice in exhibit.slices {
    rises.push(Point { x: 0.0, y: -rise })
    rise += (1.0 + 0.27 * slice.standing.height()) * pose.lift_of(exhibit.depth_of(height + 1))
  }

  rises
}

// The camera draws back as far as it has to, to keep everything on the stage.
fn camera_for(exhibit: Exhibit, rises: [Point]) -> Placement {
  var points = exhibit.furniture.mat + exhibit.furniture.slats.flat_map(slat => slat.corners)
  for height, slice in exhibit.slices {
    points.extend(slice.standing.corners().map(corner => corner.plus(rises[height])))
  }

  bounds = bounds_of(points)
  scale = min(largest_radius, min(room.width() / bounds.width(), room.height() / bounds.height()))
  spare = room.height() - bounds.height() * scale
  Placement {
    origin: Point {
      x: room.center().x - bounds.center().x * scale,
      y: room.bottom - spare / 3.0 - bounds.bottom * scale,
    },
    scale,
  }
}
