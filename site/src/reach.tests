import random
import ./test_helpers/designs { random_puzzle }

test "the groom reaches the vines that his round comes to before it comes to the name" (seed: u32) {
  var rng = random.new(seed)
  puzzle = random_puzzle(edit rng)
  (name, path) = (puzzle.design.name, puzzle.path)
  ends = if name.bytes == name.bytes.reversed() {
    [path[0], path[path.size - 1]].list()
  } else {
    [path[0]].list()
  }

  var expected = List.filled(18, 0)
  for start in hand.starts {
    last = start.round.find_where(bead => ends.has(bead)) else panic("his round misses the name")
    for vine in Set.of(start.round[..last + 1].map(bead => hand.layout.vine_of[bead])) {
      expected[vine] += 1
    }
  }

  expect searches_reaching(puzzle.design) == expected

  // The decoys make no difference to that.
  var design = copy puzzle.design
  for vine in 0..hand.vine_count {
    if not path.any(bead => hand.layout.vine_of[bead] == vine) { design.clear(vine) }
  }

  expect searches_reaching(design) == expected
}
