const page = Area { left: 0.0, top: 0.0, right: 400.0, bottom: 400.0 }

fn target_of(disc: Disc) -> Target {
  Target { bubble: disc, marks: [], extent: disc, quarter: page }
}

fn board_with(discs: [Disc]) -> Board {
  Board { frame: page, targets: discs.map(disc => target_of(disc)), reserved: [], divides: [] }
}

fn disc_at(x: F64, y: F64, radius: F64) -> Disc { Disc { center: Spot { x, y }, radius } }

test "a label goes on the right, unless something's in the way" {
  disc = disc_at(200.0, 200.0, 20.0)
  var free = board_with([disc])
  expect free.add_label("Wrap", 0) and free.labels[0].area.left == 228.0

  var blocked = Board { ..board_with([disc]), reserved: [Area { ..page, left: 225.0 }] }
  expect blocked.add_label("Wrap", 0) and blocked.labels[0].area.right == 172.0
}

test "a small bubble in the middle of a large one is labeled outside it" {
  small = disc_at(200.0, 200.0, 2.0)
  var board = board_with([disc_at(200.0, 200.0, 52.0), small])
  expect board.add_label("Ayran", 1) and board.labels[0].area.left > 252.0
}

test "a bubble with no room around it gets no label" {
  small = disc_at(200.0, 200.0, 2.0)
  var board = board_with([disc_at(200.0, 200.0, 190.0), small])
  expect not board.add_label("Ayran", 1) and board.labels.is_empty()
}

test "a long label has one line if there's room, and more if there isn't" {
  name = "Chicken shish with rice and salad (large)"
  disc = disc_at(200.0, 200.0, 20.0)
  var wide = board_with([disc])
  expect wide.add_label(name, 0) and wide.labels[0].rows == [name]

  var narrow = Board { ..board_with([disc]), frame: Area { ..page, left: 130.0, right: 270.0 } }
  expect narrow.add_label(name, 0)
  expect narrow.labels[0].rows == ["Chicken shish", "with rice and", "salad (large)"]
}

test "labels cover no bubble and no other label" (crowd: List<(u8, u8, u8)>) {
  discs = crowd.map(((x, y, size)) => disc_at(F64(x) + 70.0, F64(y) + 70.0, F64(size) / 5.0))
  var board = board_with(discs)
  for at in 0..discs.size { _ = board.add_label("Adana kebab", at) }
  for at, label in board.labels {
    expect page.contains(label.area)
    expect not discs.any(disc => disc.overlaps(label.area))
    expect not board.labels[..at].any(other => other.area.overlaps(label.area))
  }
}

test "a leader doesn't begin where another bubble's outline or a tiny bubble is" {
  disc = disc_at(200.0, 200.0, 20.0)
  var touching = board_with([disc, disc_at(210.0, 200.0, 10.0)])
  expect touching.add_label("Wrap", 0) and touching.labels[0].area.right == 172.0

  // This one's mark is far off, so that only the bubble itself is in the way.
  mark = Segment { from: Spot { x: 300.0, y: 300.0 }, to: Spot { x: 305.0, y: 305.0 } }
  var speckled = board_with([disc, disc_at(220.0, 200.0, 1.0)])
  speckled.targets[1].marks = [mark]
  rightward = Segment { from: Spot { x: 220.0, y: 200.0 }, to: Spot { x: 228.0, y: 200.0 } }
  expect not speckled.leader_avoids_other_tiny_bubbles(rightward, target_of(disc))
  expect speckled.add_label("Wrap", 0) and speckled.labels[0].area.right == 172.0
}

test "an outline is drawn again at the dot, if a smaller bubble covers it there" {
  disc = disc_at(200.0, 200.0, 30.0)
  var board = Board {
    ..board_with([disc, disc_at(230.0, 200.0, 20.0)]),
    reserved: [
      Area { ..page, right: 240.0 },
      Area { ..page, bottom: 190.0 },
      Area { ..page, top: 210.0 },
    ],
  }

  expect board.add_label("Wrap", 0)
  expect board.labels[0].draw().xml().contains("<polyline class='arc' points='227.01,186.95 ")
}
