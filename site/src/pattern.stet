// The shape of a design, without its letters: vines of beads, and the places where they touch.

// Beads are numbered from 0, one vine after another.
pub type Bead = Size
pub type Vine = Size

// Two beads on different vines that are close enough to cross between.
pub data Touch { from: Bead, to: Bead }

pub type Pattern {
  pub readonly vine_of: List<Vine>,
  pub readonly touches: List<Touch>,
  pub readonly neighbors: List<List<Bead>>,
}
  // The beads of one vine all come before those of the next.
  claim every later in 0..@vine_of.size {
    every earlier in 0..later { @vine_of[earlier] <= @vine_of[later] }
  }
  // `neighbors` is only a quick way to look up what the vines and the touches say.
  claim @neighbors.size == @vine_of.size
  claim every others in @neighbors { others.size <= @vine_of.size and is_rising(others) }
  claim every bead, others in @neighbors {
    every other: Bead {
      others.has(other) == are_joined(@vine_of, @touches, bead, other)
    }
  }

pub spec fn is_rising(beads: [Bead]) -> Bool {
  every later in 0..beads.size {
    every earlier in 0..later { beads[earlier] < beads[later] }
  }
}

pub fn Pattern.new(vine_lengths: [Size], take touches: List<Touch>) -> Pattern {
  var vine_of = List<Vine>()
  for vine, length in vine_lengths { vine_of.grow_by(length, vine) }

  neighbors = List.filled_by(vine_of.size, bead => find_neighbors(vine_of, touches, bead))
  Pattern { vine_of, touches, neighbors }
}

pub fn Pattern.bead_count(self) -> Size { @vine_of.size }

// The beads of one vine, in the order that its word is read.
pub fn Pattern.beads_of(self, vine: Vine) -> List<Bead> {
  claim every bead: Bead { result.has(bead) == (@vine_of.get(bead) == vine) }
  claim every i in 1..result.size { result[i] == result[0] + i }

  var beads = List<Bead>()
  for bead, owner in @vine_of {
    if owner == vine { beads.push(bead) }
  }

  beads
}

// Whether a finger can move from one bead straight to the other. It can go either way.
pub fn Pattern.joins(self, from: Bead, to: Bead) -> Bool {
  are_joined(@vine_of, @touches, from, to)
}

fn are_joined(vine_of: [Vine], touches: [Touch], from: Bead, to: Bead) -> Bool {
  if from >= vine_of.size or to >= vine_of.size { return false }
  if vine_of[from] == vine_of[to] { return from == to + 1 or to == from + 1 }
  touches.has(Touch { from, to }) or touches.has(Touch { from: to, to: from })
}

fn find_neighbors(vine_of: [Vine], touches: [Touch], bead: Bead) -> List<Bead> {
  claim result.size <= vine_of.size and is_rising(result)
  claim every other: Bead {
    result.has(other) == are_joined(vine_of, touches, bead, other)
  }

  var found = List<Bead>()
  for other in 0..vine_of.size {
    if are_joined(vine_of, touches, bead, other) { found.push(other) }
  }

  found
}
