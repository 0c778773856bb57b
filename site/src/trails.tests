import ./test_helpers/ladder { ladder }

test "a name is traced in any direction, across vines" {
  expect spelling(ladder(), "TRAP" + "ODJN" + "....", "RAJ") == [[1, 2, 6]]
  expect spelling(ladder(), "JAR." + "...." + "....", "RAJ") == [[2, 1, 0]]
}

test "a trail can't go diagonally, or run off the end of a vine" {
  expect spelling(ladder(), "RA.." + "..J." + "....", "RAJ").is_empty()
  expect spelling(ladder(), "..RA" + "J..." + "....", "RAJ").is_empty()
}

test "a bead can't be used twice" {
  expect spelling(ladder(), "AMR." + "R..." + "....", "AMAR").is_empty()
}

test "false starts are the dead ends, longest first, and leave out the name itself" {
  letters = "RAVI" + "A..." + "V.R."
  expect false_starts(ladder(), letters, "RAVI") == [[0, 4, 8], [10]]
}

test "a wrong turn off the name's own path is a false start, but the path's first beads aren't" {
  expect false_starts(ladder(), "RAJ." + "A..." + "....", "RAJ") == [[0, 4]]
}

test "a trail is a false start if its next letter is only on a bead that it has used" {
  expect false_starts(ladder(), "AM.." + "...." + "....", "AMAR") == [[0, 1]]
}
