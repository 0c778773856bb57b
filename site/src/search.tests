import ./test_helpers/ladder { Letter, ladder, spell }
import ./test_helpers/plain_groom { plain_steps }
import ./verdict { judge }

const downward: List<Bead> = [0, 1, 2, 3, 4, 5, 6, 7, 8, 9, 10, 11]

// RAJ runs 6, 7, 11, and the RA in the corner is a decoy.
const example = "RAMP" + "OWRA" + "BOXJ"

fn describe(steps: [Step]) -> Text { steps.map(step => "{step.move.name} {step.bead}").join(", ") }

test "the groom follows a false start, backs out of it, and goes on with his round" {
  found = search(ladder(), example, "RAJ", downward)
  expect found.found == [6, 7, 11]
  expect describe(found.steps)
    == "scan 0, follow 1, peek 2, peek 5, back_out 1, peek 4, back_out 0, "
      + "scan 1, scan 2, scan 3, scan 4, scan 5, scan 6, follow 7, follow 11"
}

test "the score is what the decoys cost him, added up over his starting points" {
  tries = attempts(ladder(), example, "RAJ", [6, 7, 11], [downward, downward.reversed()])

  // Downward, he wastes six steps in the corner. Upward, he never gets that far.
  expect tries.map(attempt => (Int(attempt.steps.size), Int(attempt.par))) == [(15, 9), (11, 11)]
  expect score(tries) == 6
}

test "the groom gives up at the end of his round if the name isn't there" {
  found = search(ladder(), "...." + "...." + "...R", "RAJ", downward)
  expect found.found is none
  expect describe(found.steps[11..]) == "scan 11, back_out 11"
}

type Start = Int where 0 <= it < 12

test "the groom searches as a recursive model does" (
  grid: [Letter; 12],
  typed: [Letter; 5],
  first: Start,
) {
  (letters, name) = (spell(grid), spell(typed))
  round = downward[first..] + downward[..first]
  expect search(ladder(), letters, name, round).steps == plain_steps(ladder(), letters, name, round)
}

test "letters that the groom hasn't inspected make no difference to him" (
  grid: [Letter; 12],
  other: [Letter; 12],
  typed: [Letter; 3],
) {
  steps = search(ladder(), spell(grid), spell(typed), downward).steps
  for taken in 0..steps.size {
    mixed = downward.map(bead => {
      if steps[..taken].any(step => step.bead == bead) { grid[bead] } else { other[bead] }
    })

    again = search(ladder(), spell(mixed), spell(typed), downward).steps
    expect again[..taken] == steps[..taken] and again[taken].bead == steps[taken].bead
  }
}

test "decoys never save the groom steps" (grid: [Letter; 12], typed: [Letter; 4]) {
  (letters, name) = (spell(grid), spell(typed))
  if judge(ladder(), letters, name) is :hidden(path) {
    tries = attempts(ladder(), letters, name, path, [downward, downward.reversed()])
    expect tries.all(attempt => attempt.cost() >= 0)
  }
}
