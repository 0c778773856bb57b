test "the hand has 18 vines of four to six beads" {
  expect curves.map(curve => curve.points.size)
    == [4, 6, 6, 5, 5, 6, 6, 6, 6, 6, 6, 6, 5, 4, 4, 5, 5, 6]
  expect layout.bead_count() == 97
}

test "a vine's beads are drawn along its own curve, in order" {
  for vine, curve in curves {
    expect layout.beads_of(vine).map(bead => points[bead]) == curve.points
  }
}

test "beads touch exactly where different vines come close" {
  for to in 0..points.size {
    for from in 0..points.size {
      if layout.vine_of[from] == layout.vine_of[to] { continue }
      expect layout.joins(from, to) == (points[from].distance_to(points[to]) <= 63.0)
    }
  }
}

test "no two beads overlap, and those along a vine are close" {
  for to in 0..points.size {
    for from in 0..to {
      distance = points[from].distance_to(points[to])
      expect distance >= 44.0
      if layout.joins(from, to) { expect distance <= touching_distance }
    }
  }
}

test "every bead can be reached from the thumb" {
  var reached: List<Bead> = [0], done = 0
  while reached.get(done) is some(bead) {
    for next in layout.neighbors[copy bead] { reached.push_unique(next) }
    done += 1
  }

  expect reached.size == 97
}

test "the groom starts at the five fingertips and the wrist, and each round has every bead once" {
  expect starts.map(start => start.round[0]) == [0, 4, 10, 16, 21, 91]
  for start in starts {
    expect start.round.sorted() == List.filled_by(97, bead => Bead(bead))
  }
}
