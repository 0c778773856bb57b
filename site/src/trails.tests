import ./ladder { ladder }

test "a name is traced in any direction, across vines" {
  expect spelling(ladder(), "TRAP" + "ODJN" + "....", "RAJ") == [[1, 2, 6]]
  expect spelling(ladder(), "JAR." + "...." + "....", "RAJ") == [[2, 1, 0]]
}

test "a trail can't go diagonally, or run off the end of a vine" {
  expect spelling(ladder(), "RA.." + "..J." + "....", "RAJ").is_empty()
  expect spelling(ladder(), "..RA" + "J..." + "....", "RAJ").is_empty()
}

test "a bead can't be used twice" {
  expect spelling(ladder(), "AMR." + "R..." + "....", "AMAR").is_empty()
}

test "false starts are the dead ends, longest first, and leave out the name itself" {
  letters = "RAVI" + "A..." + "V.R."
  expect false_starts(ladder(), letters, "RAVI") == [[0, 4, 8], [10]]
}
