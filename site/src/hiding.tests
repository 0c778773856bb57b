import random
import ./filling { fill_bare_vines }
import ./glowing { next_beads, random_path }
import ./name { Name, read_name }
import ./test_helpers/designs { aunties_design, read_design }
import ./test_helpers/plain_move { could_have_stayed }
import ./trails { Trail }

const names = [
  "Jo", "Al", "Raj", "Bob", "Anna", "Nitin", "Zain", "Qasim", "Aaron", "Xavier", "Tariq", "Rose",
  "Vivek", "Farooq", "Mohammed", "Siddharth", "Krzysztof", "Christopher", "Muralidharan",
  "Abdulrazzaq", "Lakshmikanth",
]

test "all sorts of names can be hidden, and the rest of the hand filled round them" {
  name = read_name(names[each(0..names.size)])
  var rng = random.new(1)
  path = random_path(name, edit rng) else panic("no path for {name}")
  var design = hide_along(Design(name), path) else panic("no words for {name}")
  fill_bare_vines(edit design, edit rng)
  expect design.bare_count() == 0
  expect design.verdict() is :hidden(_)
  expect path.map(bead => design.letters()[bead]) == name.bytes
}

test "moving the name removes the old copy, and keeps the other words" {
  var rng = random.new(1)
  var design = hide_along(Design("RAJ"), [26, 32, 38]) else panic("no words")
  fill_bare_vines(edit design, edit rng)
  from_the_wrist: Trail = [91, 86, 79]
  moved = hide_along(design, from_the_wrist) else panic("no words")
  expect moved.verdict() == :hidden(from_the_wrist)
  expect moved.planted[..5] == design.planted[..5]
}

test "a word isn't taken from a finger to make a hiding place in the palm" {
  var design = Design("RAJ")
  expect design.plant(1, "RABBIT")
  moved = hide_along(design, [26, 32, 38]) else panic("no words")
  expect moved.planted[1] == "RABBIT"
}

fn expect_no_needless_loss(design: Design, path: [Bead]) {
  moved = hide_along(design, path) else panic("no words for {design.name}")
  for vine, planted in design.planted {
    expect moved.planted[vine] == planted or not could_have_stayed(design, moved, path, vine)
  }
}

test "a move loses no word that the page could have made room for" (seed: u32) {
  var rng = random.new(seed)
  name = read_name(rng.choice(["Al", "Raj", "Anna", "Qasim", "Xavier"]) else panic("no names"))
  design = aunties_design(name)
  for _ in 0..4 {
    expect_no_needless_loss(design, random_path(name, edit rng) else panic("no path for {name}"))
  }
}

// Few moves need more than one of the path's words changed, so this draws many, bead by bead.
test "hundreds of moves of names whose letters are everywhere lose no word that could have stayed" {
  set_time_limit(120s)
  name = read_name(each("Aaron", "Anna", "Renee", "Tess", "Ererer"))
  design = aunties_design(name)
  firsts = next_beads(name, [])
  var rng = random.new(1)
  for _ in 0..250 {
    var path = Trail()
    while path.size < name.size {
      offered = if path.is_empty() { copy firsts } else { next_beads(name, path) }
      path.push(rng.choice(offered) else panic("stuck at {path.size} letters"))
    }

    expect_no_needless_loss(design, path)
  }
}

test "a dropped word stays on the path if it has the right letter" {
  design = read_design("SAM------ESCORT-AFFAIR-MARMOT----------")
  moved = hide_along(design, [38, 32, 27]) else panic("no words")
  expect moved.verdict() == :hidden([38, 32, 27]) and moved.planted[6] == "AFFAIR"
}

// The search has no limit of its own. These share one run, so that a slow one overruns it.
test "the longest names are moved quickly, even if they repeat themselves" {
  var rng = random.new(1)
  for typed in ["Anantharaman", "Muralidharan", "Erererererer", "Aaaaaaaaaaaa"] {
    name = read_name(typed)
    design = aunties_design(name)
    for _ in 0..10 {
      path = random_path(name, edit rng) else panic("no path for {name}")
      expect hide_along(design, path)?.is_hidden_along(path) == true
    }
  }
}
