import ../rules/dealer
import ../rules/market { Market, round_count }
import ../rules/street

test "every orange stays on the stage and clear of the awning, all through a count" {
  // Between them, those wholesale markets have the tallest stack, the broadest and the largest.
  market = each(
    Market { kind: :street, number: 1 },
    Market { kind: :street, number: 2 },
    Market { kind: :wholesale, number: 2 },
    Market { kind: :wholesale, number: 58 },
    Market { kind: :wholesale, number: 7514 },
  )

  exhibit = Exhibit(dealer.stack_for(market, each(0..round_count)))
  for step in 0..=20 {
    now = timeline.count_length(exhibit.slices.size) * F64(step) / 20.0
    pose = timeline.pose_at(now, exhibit.slices.size)
    scene = scene_for(exhibit, pose)
    for height, slice in exhibit.slices {
      placement = scene.berths[height].placement
      for fruit in slice.fruit {
        // A gap's ring only fades in as the layers spread.
        if fruit.kind == :gap and pose.spread < 1.0 { continue }
        at = placement.locate(fruit.at(pose.spread))
        expect placement.scale < at.x < stage_width - placement.scale
        expect 70.0 + placement.scale < at.y < stage_height - placement.scale
      }
    }
  }
}

test "once the layers are laid out, no orange covers another" {
  exhibit = Exhibit(street.stack_for(3, each(0..round_count)))
  scene = scene_for(exhibit, timeline.pose_by_percent(100, exhibit.slices.size))
  var centers = List<Point>()
  for height, slice in exhibit.slices {
    centers.extend(slice.fruit.map(fruit => scene.berths[height].placement.locate(fruit.at(1.0))))
  }

  diameter = 2.0 * scene.berths[0].placement.scale
  for i, center in centers {
    expect centers[..i].all(
      other => (other.x - center.x).hypot(other.y - center.y) > diameter - 0.01
    )
  }
}

test "the layers lift one at a time, from the top" {
  exhibit = Exhibit(street.stack_for(7, 0))
  lifted = each(0..=3)
  berths = scene_for(exhibit, Pose { lifted: F64(lifted) }).berths
  for depth in 0..3 {
    (upper, lower) = (berths[3 - depth].placement, berths[2 - depth].placement)
    radii_apart = (lower.origin.y - upper.origin.y) / upper.scale
    expect if depth < lifted { radii_apart > 1.0 } else { radii_apart == 0.0 }
  }
}
