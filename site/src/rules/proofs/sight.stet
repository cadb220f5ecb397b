// Lemmas about what the player can see.
part of sight

const is_face_round: Bool =
  face.all(point => point.x * point.x + point.y * point.y < radius * radius)

proof fn face_is_round() {
  claim is_face_round
  claim every point in face { point.x * point.x + point.y * point.y < radius * radius }
}

// So `is_in_view` loses nothing by looking only at the discs that are within two radii.
proof fn covers_are_near(disc: Disc, other: Disc, point: Spot) {
  spec across = disc.center.x - other.center.x
  spec down = disc.center.y - other.center.y
  claim if point.x * point.x + point.y * point.y < radius * radius
      and disc.is_covered_by(other, point) {
    across * across + down * down < 4 * radius * radius
  }

  prove (across + 2 * point.x) * (across + 2 * point.x) >= 0
  prove (down + 2 * point.y) * (down + 2 * point.y) >= 0
}

// An orange with nothing in front of it is in view.
pub proof fn foremost_shows(disc: Disc, discs: [Disc]) {
  require every other in discs { not other.is_in_front_of(disc) }
  claim disc.shows_among(discs)
}

pub spec fn lies_alike(a: Disc, from_a: Disc, b: Disc, from_b: Disc) -> Bool {
  a.layer - from_a.layer == b.layer - from_b.layer
    and a.center.x - from_a.center.x == b.center.x - from_b.center.x
    and a.center.y - from_a.center.y == b.center.y - from_b.center.y
}

// Fruit that hides an orange does so anywhere in the picture, and whatever else is around it.
pub proof fn stays_hidden(model: Disc, covers: [Disc], disc: Disc, discs: [Disc]) {
  require not model.shows_among(covers)
  require every cover in covers {
    any other in discs { lies_alike(other, disc, cover, model) }
  }

  claim not disc.shows_among(discs)

  prove every point in face {
    if disc.shows_at(discs, point) { model.shows_at(covers, point) }
  }
}
