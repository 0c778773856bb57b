import ./auntie
import ./name { read_name }
import ./plain_move { could_have_stayed }
import ./puzzles { read_design }

const names = [
  "Jo", "Al", "Raj", "Bob", "Anna", "Nitin", "Zain", "Qasim", "Aaron", "Xavier", "Tariq", "Rose",
  "Vivek", "Farooq", "Mohammed", "Siddharth", "Krzysztof", "Christopher", "Muralidharan",
  "Abdulrazzaq", "Lakshmikanth",
]

test "all sorts of names can be hidden, and the rest of the hand filled round them" {
  name = read_name(names[each(0..names.size)])
  var rng = random.new(1)
  path = random_path(name, edit rng) else panic("no path for {name}")
  var design = hide_along(Design(name), path) else panic("no words for {name}")
  fill_bare_vines(edit design, edit rng)
  expect design.bare_count() == 0
  expect design.verdict() is :hidden(_)
  expect path.map(bead => design.letters()[bead]) == name.bytes
}

test "taking any bead that's offered always leads to a hidden name" {
  name = read_name(each("Jo", "Anna", "Qasim", "Siddharth"))
  var rng = random.new(each(1, 2)), path = Trail()
  while path.size < name.size {
    path.push(rng.choice(next_beads(name, path)) else panic("stuck at {path.size} letters"))
  }

  expect hide_along(Design(name), path) is not none
}

test "a path along just one vine isn't offered" {
  // Beads 4 to 9 are the index finger, where only the last one touches another vine.
  expect next_beads("MARK", [4]).is_empty()
  expect hide_along(Design("MARK"), [4, 5, 6, 7]) is none
}

test "a name that the words can't spell has no path" {
  var rng = random.new(1)
  expect random_path("QQQQQQQQQQQQ", edit rng) is none
}

test "moving the name removes the old copy, and keeps the other words" {
  var rng = random.new(1)
  var design = hide_along(Design("RAJ"), [26, 32, 38]) else panic("no words")
  fill_bare_vines(edit design, edit rng)
  path = finish("RAJ", [91]) else panic("no path from the wrist")
  moved = hide_along(design, path) else panic("no words")
  expect moved.verdict() == :hidden(path)
  expect moved.planted[..5] == design.planted[..5]
}

test "a word isn't taken from a finger to make a hiding place in the palm" {
  var design = Design("RAJ")
  expect design.plant(1, "RABBIT")
  moved = hide_along(design, [26, 32, 38]) else panic("no words")
  expect moved.planted[1] == "RABBIT"
}

// The best decoys are full of the name's letters, so they're the words that a move may clash with.
fn full_of_decoys(name: Name) -> Design {
  var design = auntie.hide(name) else panic("no path for {name}")
  for vine in 0..hand.vine_count { auntie.plant_top_word(edit design, vine) }
  design
}

fn expect_no_needless_loss(design: Design, path: [Bead]) {
  moved = hide_along(design, path) else panic("no words for {design.name}")
  for vine, planted in design.planted {
    expect moved.planted[vine] == planted or not could_have_stayed(design, moved, path, vine)
  }
}

test "a move loses no word that the page could have made room for" (seed: u32) {
  var rng = random.new(seed)
  name = read_name(rng.choice(["Al", "Raj", "Anna", "Qasim", "Xavier"]) else panic("no names"))
  design = full_of_decoys(name)
  for _ in 0..4 {
    expect_no_needless_loss(design, random_path(name, edit rng) else panic("no path for {name}"))
  }
}

// Few moves need more than one of the path's words changed, so this draws many, bead by bead.
test "nor does any of hundreds of moves, of names whose letters are everywhere" {
  set_time_limit(120s)
  name = read_name(each("Aaron", "Anna", "Renee", "Tess", "Ererer"))
  design = full_of_decoys(name)
  firsts = next_beads(name, [])
  var rng = random.new(1)
  for _ in 0..250 {
    var path = Trail()
    while path.size < name.size {
      glowing = if path.is_empty() { copy firsts } else { next_beads(name, path) }
      path.push(rng.choice(glowing) else panic("stuck at {path.size} letters"))
    }

    expect_no_needless_loss(design, path)
  }
}

test "a dropped word stays on the path if it has the right letter" {
  design = read_design("SAM------ESCORT-AFFAIR-MARMOT----------")
  moved = hide_along(design, [38, 32, 27]) else panic("no words")
  expect moved.verdict() == :hidden([38, 32, 27]) and moved.planted[6] == "AFFAIR"
}

// The search has no limit of its own. These share one run, so that a slow one overruns it.
test "the longest names are moved quickly, even if they repeat themselves" {
  var rng = random.new(1)
  for typed in ["Anantharaman", "Muralidharan", "Erererererer", "Aaaaaaaaaaaa"] {
    name = read_name(typed)
    design = full_of_decoys(name)
    for _ in 0..10 {
      path = random_path(name, edit rng) else panic("no path for {name}")
      expect hide_along(design, path)?.is_hidden_along(path) == true
    }
  }
}

// The page is frozen until these are found. They share one run, so that a slow search overruns it.
test "the glowing beads are found quickly for names that repeat themselves" {
  expect next_beads("ANANTHANARAY", []).size == 74
  for first in ["A", "E", "I", "O"] {
    for second in ["A", "B", "E", "L", "N", "R", "S", "T"] {
      expect not next_beads(read_name((first + second).repeat(6)), []).is_empty()
    }
  }
}

test "a bead that would work may not glow, as the README's Limits say" {
  design = read_design("ANANTHARAMAN-----PLAZA-NOUGAT-MAHOUT-RANDOM-STREAM---PROVEN-NURSE-----")
  :hidden(path) = design.verdict() else panic("the name isn't hidden")
  glowing = next_beads(design.name, [])
  expect hand.bead_label(path[0]) == "Swirl 1, bead 5"
  expect glowing.size == 74 and not glowing.has(path[0])
  expect next_beads("AAAAAAAAAAAA", []).size == 59
}
