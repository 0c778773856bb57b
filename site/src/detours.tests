import ./test_helpers/ladder { Letter, ladder, spell }
import ./test_helpers/plain_groom { plain_detours }

const downward: List<Bead> = [0, 1, 2, 3, 4, 5, 6, 7, 8, 9, 10, 11]

test "a detour is his steps after the first letter, until he backs out or finishes the name" {
  steps = search.search(ladder(), "RAMP" + "OWRA" + "BOXJ", "RAJ", downward).steps
  expect in_searches([steps]) == [
    Detour { search: 0, opening: 0, start: 0, beads: [1, 2, 5, 1, 4, 0] },
    Detour { search: 0, opening: 12, start: 6, beads: [7, 11] },
  ]
}

test "the groom's detours are those of a recursive model" (grid: [Letter; 12], typed: [Letter; 4]) {
  (letters, name) = (spell(grid), spell(typed))
  upward = downward.reversed()
  searches = [downward, upward].map(round => search.search(ladder(), letters, name, round).steps)
  expect in_searches(searches)
    == plain_detours(ladder(), letters, name, downward)
      + plain_detours(ladder(), letters, name, upward).map(detour => Detour { ..detour, search: 1 })
}
