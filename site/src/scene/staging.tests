import ../rules/market

test "every stack of a day stands clear of the awning and the stage's edges" {
  exhibit = Exhibit(market.stack_for(each(1, 2), each(0..market.round_count)))
  camera = camera_for(exhibit)
  for slice in exhibit.slices {
    for fruit in slice.fruit {
      at = camera.locate(fruit.standing)
      expect camera.scale < at.x < stage_width - camera.scale
      expect 70.0 + camera.scale < at.y < stage_height - camera.scale
    }
  }
}
