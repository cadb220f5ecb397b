// Where each part of an exhibit goes on the stage, as it stands, is lifted apart and is laid out.
import ./exhibit { Exhibit, Slice }
import ./geometry { Bounds, Placement, Point, blend, bounds_of }
import ./labels
import ./timeline { Pose }
import ./trays { Tray }
import ./working

pub const stage_width = 800.0
pub const stage_height = 640.0

// The part of the stage that's clear of the awning and the edges.
const room = Bounds { left: 24.0, top: 88.0, right: 776.0, bottom: 620.0 }

// A small stack isn't enlarged to fill the stage, so it still looks small.
const largest_radius = 38.0

// Where one layer goes, and the middle of its label.
pub data Berth { placement: Placement, label: Point }

pub data Scene { furniture: Placement, counter_edge: F64, berths: List<Berth> }

pub fn scene_for(exhibit: Exhibit, pose: Pose) -> Scene {
  rises = rises_of(exhibit, pose)
  camera = camera_for(exhibit, rises)
  flat = trays.lay_out(trays_for(exhibit), room)
  var berths = List<Berth>()
  for height, slice in exhibit.slices {
    aloft =
      berth_aloft(slice, Placement { origin: camera.locate(rises[height]), scale: camera.scale })
    laid = berth_on_tray(slice, flat[exhibit.depth_of(height)])
    berths.push(Berth {
      placement: aloft.placement.toward(laid.placement, pose.spread),
      label: aloft.label.toward(laid.label, pose.spread),
    })
  }

  // The counter's far edge is a little way behind the mat. It sinks away as the layers spread out.
  behind = camera.locate(Point { x: 0.0, y: bounds_of(exhibit.furniture.mat).top - 0.8 })
  Scene {
    furniture: camera,
    counter_edge: blend(behind.y, stage_height + 2.0, pose.spread),
    berths,
  }
}

// They're in the order of the count, from the top down.
fn trays_for(exhibit: Exhibit) -> List<Tray> {
  var found = List<Tray>()
  for height, slice in reverse exhibit.slices {
    sum = working.working_of(exhibit.shape, height, slice.count.total())
    found.push(Tray { outline: slice.flat, label_width: labels.width_for(sum) })
  }

  found
}

fn berth_aloft(slice: Slice, placement: Placement) -> Berth {
  edge = placement.locate(Point { x: slice.standing.right, y: slice.standing.center().y })
  Berth { placement, label: Point { x: min(edge.x + labels.offset_beside, room.right), y: edge.y } }
}

fn berth_on_tray(slice: Slice, placement: Placement) -> Berth {
  edge = placement.locate(Point { x: slice.flat.center().x, y: slice.flat.bottom })
  Berth { placement, label: Point { x: edge.x, y: edge.y + labels.offset_below } }
}

// How far each layer has moved. It carries those above it, and rises further off a broad layer.
fn rises_of(exhibit: Exhibit, pose: Pose) -> List<Point> {
  var rises = List<Point>(), rise = 0.0
  for height, slice in exhibit.slices {
    rises.push(Point { x: 0.0, y: -rise })
    rise += (1.0 + 0.27 * slice.standing.height()) * pose.lift_of(exhibit.depth_of(height + 1))
  }

  rises
}

// The camera draws back as far as it has to, to keep everything on the stage.
fn camera_for(exhibit: Exhibit, rises: [Point]) -> Placement {
  var points = exhibit.furniture.mat + exhibit.furniture.slats.flat_map(slat => slat.corners)
  for height, slice in exhibit.slices {
    points.extend(slice.standing.corners().map(corner => corner.plus(rises[height])))
  }

  bounds = bounds_of(points)
  scale = min(largest_radius, min(room.width() / bounds.width(), room.height() / bounds.height()))
  spare = room.height() - bounds.height() * scale
  Placement {
    origin: Point {
      x: room.center().x - bounds.center().x * scale,
      y: room.bottom - spare / 3.0 - bounds.bottom * scale,
    },
    scale,
  }
}
