// The groom and the score, on the whole hand and from all six starts.
import random { Rng }
import ./sample
import ./test_helpers/designs { random_puzzle }
import ./test_helpers/plain_groom { plain_steps }

type NameSize = Size where 2 <= it <= 12

fn draw(alphabet: Str, count: Size, edit rng: Rng) -> List<u8> {
  List.filled_by(count, _ => alphabet[rng.below(alphabet.size)])
}

// What the decoys cost the plain groom from each start.
fn plain_costs(letters: [u8], name: [u8], path: Trail) -> List<Int> {
  var alone = List.filled(97, u8('?'))
  for i, bead in path { alone[bead] = name[i] }
  hand.starts.map(start => {
    plain_steps(hand.layout, letters, name, start.round).size
      - plain_steps(hand.layout, alone, name, start.round).size
  })
}

// With only three letters, the hand is thick with false starts. A long name is often not there.
test "on any letters, the groom searches from each start as a recursive model does" (
  seed: u32,
  size: NameSize,
) {
  var rng = random.new(seed)
  (letters, name) = (draw("ABC", 97, edit rng), draw("ABC", size, edit rng))
  for start in hand.starts {
    expect search.search(hand.layout, letters, name, start.round).steps
      == plain_steps(hand.layout, letters, name, start.round)
  }
}

test "at any moment, the letters that he hasn't inspected yet could be swapped unnoticed" (
  seed: u32,
  size: NameSize,
) {
  var rng = random.new(seed)
  (letters, name) = (draw("ABC", 97, edit rng), draw("ABC", size, edit rng))
  for start in hand.starts {
    steps = search.search(hand.layout, letters, name, start.round).steps
    taken = rng.below(steps.size)
    var swapped = draw("ABC", 97, edit rng)
    for step in steps[..taken] { swapped[step.bead] = letters[step.bead] }
    again = search.search(hand.layout, swapped, name, start.round).steps
    expect again[..taken] == steps[..taken] and again[taken].bead == steps[taken].bead
  }
}

// A walk of this many beads, or fewer if it runs into a corner.
fn wander(size: NameSize, edit rng: Rng) -> Trail {
  var path: Trail = [Size(rng.below(97))]
  while path.size < size {
    onward = hand.layout.neighbors[path[path.size - 1]].filter(bead => not path.has(bead))
    path.push(rng.choice(onward) else break)
  }

  path
}

test "however thick the decoys are, they never save him steps from any start" (
  seed: u32,
  size: NameSize,
) {
  var rng = random.new(seed)
  path = wander(size, edit rng)
  var letters = draw("ABC", 97, edit rng)
  name = path.map(bead => letters[bead])

  // Each copy that leaves the path is spoiled by one letter, and is then a false start.
  for other in trails.spelling(hand.layout, letters, name) {
    if other.last_where(bead => not path.has(bead)) is some(bead) { letters[bead] = 'X' }
  }

  rounds = hand.starts.map(start => start.round)
  costs = search.attempts(hand.layout, letters, name, path, rounds).map(attempt => attempt.cost())
  expect costs == plain_costs(letters, name, path)
  expect costs.all(cost => cost >= 0)
}

test "a puzzle of real words has the score that the model gives it" (seed: u32) {
  var rng = random.new(seed)
  puzzle = random_puzzle(edit rng)
  name = puzzle.design.name
  letters = puzzle.design.planted.map(word => word else "").join("")
  costs = plain_costs(letters, name, puzzle.path)
  expect puzzle.attempts().map(attempt => attempt.cost()) == costs
  expect costs.all(cost => cost >= 0) and puzzle.score() == costs.sum()
}

test "the model agrees with the sample's figures, which came from a separate program" {
  expect plain_costs(sample.arjun.design.letters(), "ARJUN", sample.arjun.path)
    == [66, 4, 122, 109, 108, 119]
}
