// Lemmas about what the player can see.
part of sight

const is_face_round: Bool =
  face.all(point => point.x * point.x + point.y * point.y < radius * radius)

proof fn face_is_round() {
  claim is_face_round
  claim every point in face { point.x * point.x + point.y * point.y < radius * radius }
}

// So `is_in_view` loses nothing by looking only at the discs that are within two radii.
proof fn covers_are_near(disc: Disc, other: Disc, point: Spot) {
  spec across = disc.center.x - other.center.x
  spec down = disc.center.y - other.center.y
  claim if point.x * point.x + point.y * point.y < radius * radius
      and disc.is_covered_by(other, point) {
    across * across + down * down < 4 * radius * radius
  }

  prove (across + 2 * point.x) * (across + 2 * point.x) >= 0
  prove (down + 2 * point.y) * (down + 2 * point.y) >= 0
}
