import test_tabs { BoundingBox, css, wait }
import /test/legibility
import ../helpers { answer, figures, guess, jump_to, number_in, open_game, play, wholesale }
import ../rules/shape { Form }
import ../rules/street

with test_tabs

// The first stack of market 7 is a square pyramid of four layers.
test "the fruit in view is painted, and then the layers are counted from the top" {
  tab = open_game()
  tab.click("Show the first stack")
  wait(7s)
  guess(tab, 20)
  expect tab.count(css(".orange.painted")) == 0

  wait(1800ms)
  expect tab.count(css(".orange.painted")) == 16 and tab.count(css(".orange.ripe")) == 14
  expect figures(tab) == ["0", "0", "0", "20"]

  wait(1200ms)
  expect tab.texts(css(".layer-total")) == ["4", "1"]
  expect figures(tab) == ["4", "1", "5", "20"]
  expect tab.texts(css(".result")).all(text => text.is_empty())

  wait(5s)
  expect tab.texts(css(".layer-total")) == ["16", "9", "4", "1"]
  expect tab.is_visible("By layers: 1 + 4 + 9 + 16")
  expect figures(tab) == ["16", "14", "30", "20"]
  expect tab.texts(css(".result")) == ["10 too few +66 points"]
}

test "the count can be skipped, and is for someone who prefers less motion" {
  tab = open_game()
  prefers_stillness = each(false, true)
  tab.set_reduced_motion(prefers_stillness)
  tab.click("Show the first stack")
  if prefers_stillness { guess(tab, 30) } else { answer(tab, 30) }
  expect figures(tab) == ["16", "14", "30", "30"]
  expect tab.texts(css(".result")) == ["Exactly right! +100 points"]
  expect tab.is_focused("Next stack")
}

test "the slider puts the stack back together, and the next count ends laid out again" {
  tab = open_game()
  tab.click("Show the first stack")
  answer(tab, 30)
  expect tab.texts(css(".working")) == ["4 × 4", "3 × 3", "2 × 2", "1 × 1"]

  tab.type("Take the stack apart", "0")
  expect tab.count(css(".label")) == 0 and tab.count(css(".orange.ripe")) == 30
  expect figures(tab) == ["16", "14", "30", "30"]

  tab.click("Next stack")
  expect not tab.is_visible("Take the stack apart") and tab.count(css(".orange.painted")) == 0
  answer(tab, 84)
  expect tab.texts(css(".layer-total")) == ["28", "21", "15", "10", "6", "3", "1"]
}

// How much of the circle at `index` isn't covered by those that are drawn after it.
fn percent_showing(circles: [BoundingBox], index: Int) -> Int {
  circle = circles[index]
  covers = circles[index + 1..].filter(other => other.overlaps(circle))
  var inside = 0, showing = 0
  for i in 0..400 {
    x = circle.x + circle.width * (F64(i % 20) + 0.5) / 20.0
    y = circle.y + circle.height * (F64(i / 20) + 0.5) / 20.0
    if not holds(circle, x, y) { continue }
    inside += 1
    if not covers.any(cover => holds(cover, x, y)) { showing += 1 }
  }

  100 * showing / inside
}

fn holds(circle: BoundingBox, x: F64, y: F64) -> Bool {
  radius = circle.width / 2.0
  (circle.x + radius - x).hypot(circle.y + radius - y) < radius
}

// This measures the circles that the browser drew. It samples them at other points than the rule
// does, so an orange that's within three points of the rule's 10% may go either way.
test "the painted oranges are the ones that show on the screen" {
  set_time_limit(120s)
  tab = open_game()
  tab.click("Back room")
  tab.type("Take the stack apart", "18")
  for form in Form.all {
    tab.type("Shape", form.title)
    for sold in ["0", "40"] {
      tab.type("Sold", sold)
      circles = tab.bounding_boxes(css(".orange"))
      painted = tab.bounding_boxes(css(".orange.painted"))
      expect figures(tab)[0] == "{painted.size}" and figures(tab)[2] == "{circles.size}"
      for index, circle in circles {
        showing = percent_showing(circles, index)
        expect if painted.has(circle) { showing >= 7 } else { showing <= 13 }
      }
    }
  }
}

test "the fruit that was sold is drawn as rings once the layers are laid out" {
  tab = open_game()
  tab.click("Back room")
  tab.type("Rows", "3")
  tab.type("Sold", "15")
  expect tab.count(css(".gap")) == 0

  // Two of the 14 have gone: the top one, whose layer is no more, and one from under it.
  tab.type("Take the stack apart", "100")
  expect tab.count(css(".gap")) == 1
  expect tab.texts(css(".working")) == ["3 × 3", "2 × 2 − 1"]
}

test "a partly sold heap's figures, labels and circles leave out its gaps, layer by layer" {
  tab = open_game()
  play(tab, [1, 1, 1, 1, 1, 1])

  // The sixth stack was a square pyramid of ten layers. 77 of its 385 oranges have been sold.
  oranges = street.stack_for(7, 5).oranges.keys()
  totals = List
    .filled_by(10, height => oranges.count(orange => orange.layer == height))
    .filter(total => total > 0)
  expect totals.sum() == 308 and tab.count(css(".gap")) > 0

  expect tab.texts(css(".panel h2")) == ["Square pyramid, partly sold"]
  expect figures(tab) == ["98", "210", "308", "1"]
  expect tab.count(css(".orange.painted")) == 98 and tab.count(css(".orange.ripe")) == 210
  labels = totals.map(total => "{total}")
  expect tab.texts(css(".layer-total")) == labels
  expect tab.texts(css(".layer-sum")) == ["By layers: {labels.reversed().join(" + ")}"]
  for height, total in totals {
    layer = ":nth-child({height + 1} of .layer)"
    expect tab.count(css("{layer} .orange")) == total
    expect tab.count(css("{layer} .gap")) == (10 - height) * (10 - height) - total
  }
}

// These are the middle layer's centers, for a stack that's turned by 33° and seen from 24° above.
test "each circle stands where its orange projects to, and the nearest is drawn last" {
  tab = open_game()
  tab.click("Back room")
  tab.type("Rows", "3")
  tab.type("Take the stack apart", "0")
  for i, center in [(0.294, -0.729), (1.971, -0.286), (-0.795, -0.047), (0.882, 0.396)] {
    circle = ":nth-child(2 of .layer) > :nth-child({i + 1} of .orange)"
    (x, y) = (number_in(tab, circle, "cx"), number_in(tab, circle, "cy"))
    expect (x - center.0).hypot(y - center.1) < 0.002
    expect number_in(tab, circle, "r") == 1.0
  }
}

test "once the layers are laid out, each one's total stands just under it" {
  tab = open_game()
  tab.click("Back room")
  tab.type("Take the stack apart", "100")
  (layers, totals) = (tab.bounding_boxes(css(".layer")), tab.bounding_boxes(css(".layer-total")))
  expect layers.size == 8 and totals.size == 8
  for height, layer in layers {
    total = totals[height]
    expect (total.x + total.width / 2.0 - layer.x - layer.width / 2.0).abs() < 2.0
    expect 0.0 < total.y + total.height / 2.0 - layer.y - layer.height < total.height
  }
}

// These are the wholesale markets' largest stack, their tallest and their broadest, and a heap with
// long sums under its layers.
test "the largest counts can be read on a phone" {
  set_time_limit(120s)
  (number, stack, total) = each((7514, 6, 997), (2, 10, 680), (58, 5, 946), (3, 6, 473))
  tab = open_game("/")
  tab.resize(360, 640)
  jump_to(tab, wholesale(number), stack)
  guess(tab, 9999)
  wait(10s)
  expect figures(tab)[2] == "{total}" and not tab.overflows_horizontally(css("html"))

  (stall, tally) = (tab.bounding_box(css(".stall")), tab.bounding_box(css(".layer-sum")))
  expect stall.y >= -1.0 and tally.y + tally.height <= 640.0
  for (kind, least_height) in [(".layer-total", 13.0), (".working", 8.0)] {
    labels = tab.bounding_boxes(css(kind)).filter(label => label.width > 0.0)
    expect labels.size >= 6
    for i, label in labels {
      expect label.height >= least_height and not labels[..i].any(other => other.overlaps(label))
      expect stall.x < label.x and label.x + label.width < stall.x + stall.width
      expect label.y + label.height < stall.y + stall.height
    }
  }
}

test "long sums under small layers stand well apart, and are as large as any others" {
  set_time_limit(120s)
  (number, stack, total) = each((101, 10, 805), (72, 10, 814), (212, 8, 776), (391, 5, 814))
  tab = open_game("/")
  jump_to(tab, wholesale(number), stack)
  answer(tab, total)
  expect figures(tab)[2] == "{total}"
  if number == 101 {
    expect tab.texts(css(".layer-total")).reversed()[..3] == ["1", "14", "30"]
    expect tab.texts(css(".working")).reversed()[..3]
      == ["1 + … + 5 − 14", "1 + … + 7 − 14", "1 + … + 9 − 15"]
  }

  for (width, height, font_size) in [(1366, 768, 15.0), (390, 800, 18.0)] {
    tab.resize(width, height)
    (stall, sums) = (tab.bounding_box(css(".stall")), tab.bounding_boxes(css(".working")))
    em = font_size * stall.width / staging.stage_width
    for i, sum in sums {
      // A space within a sum is about a quarter of an em.
      padded = BoundingBox { ..sum, x: sum.x - em, width: sum.width + 2.0 * em }
      expect sum.height >= em and not sums[..i].any(other => other.overlaps(padded))
      expect stall.x < sum.x and sum.x + sum.width < stall.x + stall.width
    }
  }
}

test "no sum is wider on the screen than the tests of every stack take it to be" {
  tab = open_game()
  tab.click("Back room")
  tab.resize(each(1366, 390), 800)
  for (control, setting) in [("Rows", "12"), ("Sold", "30"), ("Take the stack apart", "100")] {
    tab.type(control, setting)
  }

  scale = tab.bounding_box(css(".stall")).width / staging.stage_width
  for form in Form.all {
    tab.type("Shape", form.title)
    widths = tab.bounding_boxes(css(".working")).map(sum => sum.width / scale)
    sums = tab.texts(css(".working"))
    expect widths.size == sums.size
    for i, sum in sums { expect widths[i] <= legibility.width_of_sum(sum) + 1.0 }
  }
}
