import ./design { Design }
import ./hiding { hide_along }
import ./name { read_name }
import ./test_helpers/designs { read_design }

test "taking any bead that's offered always leads to a hidden name" {
  name = read_name(each("Jo", "Anna", "Qasim", "Siddharth"))
  var rng = random.new(each(1, 2)), path = Trail()
  while path.size < name.size {
    path.push(rng.choice(next_beads(name, path)) else panic("stuck at {path.size} letters"))
  }

  expect hide_along(Design(name), path) is not none
}

test "a path along just one vine isn't offered" {
  // Beads 4 to 9 are the index finger, where only the last one touches another vine.
  expect next_beads("MARK", [4]).is_empty()
  expect hide_along(Design("MARK"), [4, 5, 6, 7]) is none
}

test "a name that the words can't spell has no path" {
  var rng = random.new(1)
  expect random_path("QQQQQQQQQQQQ", edit rng) is none
}

// The page is frozen until these are found. They share one run, so that a slow search overruns it.
test "the glowing beads are found quickly for names that repeat themselves" {
  expect next_beads("ANANTHANARAY", []).size == 74
  for first in ["A", "E", "I", "O"] {
    for second in ["A", "B", "E", "L", "N", "R", "S", "T"] {
      expect not next_beads(read_name((first + second).repeat(6)), []).is_empty()
    }
  }
}

test "a bead that would work may not glow, as the README's Limits say" {
  design = read_design("ANANTHARAMAN-----PLAZA-NOUGAT-MAHOUT-RANDOM-STREAM---PROVEN-NURSE-----")
  :hidden(path) = design.verdict() else panic("the name isn't hidden")
  glowing = next_beads(design.name, [])
  expect hand.bead_label(path[0]) == "Swirl 1, bead 5"
  expect glowing.size == 74 and not glowing.has(path[0])
  expect next_beads("AAAAAAAAAAAA", []).size == 59
}
