import ./test_helpers/ladder { Letter, ladder, spell }

test "a name is judged to be missing, in plain sight, hidden or repeated" {
  expect judge(ladder(), "RA.." + "...." + "J...", "RAJ") == :missing
  expect judge(ladder(), "RAJA" + "...." + "....", "RAJ") == :in_plain_sight([0, 1, 2])
  expect judge(ladder(), "RA.." + ".J.." + "....", "RAJ") == :hidden([0, 1, 5])
  expect judge(ladder(), "RA.." + ".J.." + ".AR.", "RAJ") == :repeated([[0, 1, 5], [10, 9, 5]])
}

test "two ways between the same ends are two copies" {
  expect judge(ladder(), "RA.." + "AJ.." + "....", "RAJ") == :repeated([[0, 1, 5], [0, 4, 5]])
}

test "a palindrome is one path, though it reads both ways" {
  expect judge(ladder(), "AN.." + ".NA." + "....", "ANNA") == :hidden([0, 1, 5, 6])
}

test "the same beads in another order are another path" {
  expect judge(ladder(), "AN.." + "AN.." + "....", "ANNA") == :hidden([0, 1, 5, 4])
  expect judge(ladder(), "AN.." + "NA.." + "....", "ANAN").copies().size == 4
}

fn are_beside(a: Int, b: Int) -> Bool { (a / 4 - b / 4).abs() + (a % 4 - b % 4).abs() == 1 }

test "the copies match a count over every three beads" (grid: [Letter; 12], typed: [Letter; 3]) {
  (letters, name) = (spell(grid), spell(typed))
  var count = 0
  for a in 0..12 {
    for b in 0..12 {
      for c in 0..12 {
        is_walk = a != c and are_beside(a, b) and are_beside(b, c)
        if is_walk and [letters[a], letters[b], letters[c]] == name.bytes { count += 1 }
      }
    }
  }

  expected = if name[0] == name[2] { count / 2 } else { count }
  expect judge(ladder(), letters, name).copies().size == expected
}
