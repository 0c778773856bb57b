import random
import ./sample
import ./test_helpers/designs { anna, random_puzzle, read_puzzle, sam }
import ./test_helpers/plain_groom { plain_detours }

fn ranked_costs(puzzle: Puzzle) -> List<Text> {
  ranked(by_vine(puzzle)).map(row => "{row.word} {signed(row.cost)}")
}

test "the costliest vine comes first, and ties go in the order of the vines" {
  expect ranked_costs(sample.arjun).join(", ")
    == "JAGUAR +81, CARAFE +71, RAJA +63, AURA +52, KARMA +47, PARADE +32, MAROON +32, ALTAR +28, "
      + "SITAR +25, AURORA +22, JASPER +17, BAZAAR +16, AROMA +12, RAJAH +11, ORANGE +10, DEAR +9, "
      + "JUNGLE 0, JOYFUL 0"
}

test "a vine can save the groom steps, and then costs less than nothing" {
  expect ranked_costs(read_puzzle(sam))[14..] == ["BASALT +6", "ASSET +6", "FIESTA +6", "QUASAR −1"]
  expect by_vine(read_puzzle(sam)).sum(row => row.cost) == 363
}

test "the costs add up for a name that can be finished from either end" {
  expect ranked_costs(read_puzzle(anna))[..3] == ["NOMAD +40", "AFAR +25", "BANANA +24"]
  expect by_vine(read_puzzle(anna)).sum(row => row.cost) == 217
}

test "the longest detour is the earliest of those that tie" {
  steps: List<List<Size>> = [[1], [1, 2], [3, 4], [5]]
  all = steps.map(beads => Detour { search: 0, opening: 0, start: 0, beads })
  expect VineCost { vine: 0, word: "", cost: 0, detours: all }.longest_detour() == all[1]
}

test "each vine costs what the model says, and together they cost the score" (seed: u32) {
  var rng = random.new(seed)
  puzzle = random_puzzle(edit rng)
  (letters, name) = (puzzle.design.planted.map(word => word else "").join(""), puzzle.design.name)
  var alone = List.filled(97, u8('?')), expected = List.filled(18, 0)
  for bead in puzzle.path { alone[bead] = letters[bead] }
  for start in hand.starts {
    for detour in plain_detours(hand.layout, letters, name, start.round) {
      expected[hand.layout.vine_of[detour.start]] += detour.beads.size
    }

    for detour in plain_detours(hand.layout, alone, name, start.round) {
      expected[hand.layout.vine_of[detour.start]] -= detour.beads.size
    }
  }

  expect by_vine(puzzle).map(row => row.cost) == expected and expected.sum() == puzzle.score()
}
