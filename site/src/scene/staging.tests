import ../rules/market

test "every orange stays on the stage and clear of the awning, all through a count" {
  exhibit = Exhibit(market.stack_for(each(1, 2), each(0..market.round_count)))
  for step in 0..=20 {
    now = timeline.count_length(exhibit.slices.size) * F64(step) / 20.0
    scene = scene_for(exhibit, timeline.pose_at(now, exhibit.slices.size))
    for height, slice in exhibit.slices {
      placement = scene.berths[height].placement
      for fruit in slice.fruit {
        at = placement.locate(fruit.standing)
        expect placement.scale < at.x < stage_width - placement.scale
        expect 70.0 + placement.scale < at.y < stage_height - placement.scale
      }
    }
  }
}
