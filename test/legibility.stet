// Whether a count can be read, worked out with no browser so that every stack can be tried. It has
// its own idea of how much room a label takes, and pile.tests compares that with Chromium's.
import /site/src/scene/exhibit { Exhibit }
import /site/src/scene/geometry { Bounds, Point, bounds_of }
import /site/src/scene/staging { stage_height, stage_width }
import /site/src/scene/timeline { Pose }
import /site/src/scene/working { working_of }

// These are Arial's widths.
table ems_of(letter: Char) -> F64 {
  '0'..='9'         => 0.556
  '+' or '−' or '×' => 0.584
  ' '               => 0.278
  else              => 1.0
}

// A sum is in type of size 15, or on a phone of size 18 with narrower spaces. The device's own font
// may be wider than Arial, so a tenth is added.
pub fn width_of_sum(sum: Str) -> F64 {
  var ems = 0.0, spaces = 0.0
  for letter in sum.chars {
    ems += ems_of(letter)
    if letter == ' ' { spaces += 1.0 }
  }

  1.1 * max(15.0 * ems, 18.0 * (ems - 0.2 * spaces))
}

// The box round a total, which is bold and on a phone of size 30, and the sum under it.
fn label_at(middle: Point, total: Int, sum: Str) -> Bounds {
  half = max(21.0 * F64("{total}".size), width_of_sum(sum)) / 2.0
  Bounds {
    left: middle.x - half,
    top: middle.y - 15.0,
    right: middle.x + half,
    bottom: middle.y + 32.0,
  }
}

fn are_apart(one: Bounds, other: Bounds, gap: F64) -> Bool {
  one.right + gap <= other.left
    or other.right + gap <= one.left
    or one.bottom + gap <= other.top
    or other.bottom + gap <= one.top
}

// Two labels are at least this far apart, which is nearly three of the spaces within a sum.
const least_gap = 12.0

// An orange of radius 4.5 is about 4 pixels across on a phone.
pub fn is_legible_laid_out(exhibit: Exhibit) -> Bool {
  berths = staging.scene_for(exhibit, timeline.pose_by_percent(100, exhibit.slices.size)).berths
  var labels = List<Bounds>(), layers = List<Bounds>()
  for height, slice in exhibit.slices {
    (berth, total) = (berths[height], slice.count.total())
    label = label_at(berth.label, total, working_of(exhibit.shape, height, total))
    if not labels.all(other => are_apart(label, other, least_gap)) { return false }
    labels.push(label)
    layers.push(bounds_of(slice.flat.corners().map(corner => berth.placement.locate(corner))))
  }

  berths[0].placement.scale >= 4.5
    and labels.all(it => 0.0 < it.left and it.right < stage_width)
    and labels.all(it => 0.0 < it.top and it.bottom < stage_height)
    and labels.all(label => layers.all(layer => are_apart(label, layer, 0.0)))
}

// A phone's digits are 20 high on the stage.
pub fn is_legible_aloft(exhibit: Exhibit) -> Bool {
  berths = staging.scene_for(exhibit, Pose { lifted: F64(exhibit.slices.size) }).berths
  for i in 1..berths.size {
    (lower, upper) = (berths[i - 1].label, berths[i].label)
    if lower.y - upper.y < 21.0 and (lower.x - upper.x).abs() < 45.0 { return false }
  }

  true
}
