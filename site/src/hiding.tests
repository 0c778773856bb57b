import ./auntie
import ./name { read_name }

const names = [
  "Jo", "Al", "Raj", "Bob", "Anna", "Nitin", "Zain", "Qasim", "Aaron", "Xavier", "Tariq", "Rose",
  "Vivek", "Farooq", "Mohammed", "Siddharth", "Krzysztof", "Christopher", "Muralidharan",
  "Abdulrazzaq", "Lakshmikanth",
]

test "all sorts of names can be hidden, and the rest of the hand filled round them" {
  name = read_name(names[each(0..names.size)])
  var rng = random.new(1)
  route = random_route(name, edit rng) else panic("no route for {name}")
  var design = hide_along(Design(name), route) else panic("no words for {name}")
  fill_bare_vines(edit design, edit rng)
  expect design.bare_count() == 0
  expect design.verdict() is :hidden(_)
  expect route.map(bead => design.letters()[bead]) == name.bytes
}

test "taking any bead that's offered always leads to a hidden name" {
  name = read_name(each("Jo", "Anna", "Qasim", "Siddharth"))
  var rng = random.new(each(1, 2)), route = Trail()
  while route.size < name.size {
    route.push(rng.choice(next_beads(name, route)) else panic("stuck at {route.size} letters"))
  }

  expect hide_along(Design(name), route) is not none
}

test "a route along just one vine isn't offered" {
  // Beads 4 to 9 are the index finger, where only the last one touches another vine.
  expect next_beads("MARK", [4]).is_empty()
  expect hide_along(Design("MARK"), [4, 5, 6, 7]) is none
}

test "a name that the words can't spell has no route" {
  var rng = random.new(1)
  expect random_route("QQQQQQQQQQQQ", edit rng) is none
}

test "moving the name removes the old copy, and keeps the other words" {
  var rng = random.new(1)
  var design = hide_along(Design("RAJ"), [26, 32, 38]) else panic("no words")
  fill_bare_vines(edit design, edit rng)
  route = finish("RAJ", [91]) else panic("no route from the wrist")
  moved = hide_along(design, route) else panic("no words")
  expect moved.verdict() == :hidden(route)
  expect moved.planted[..5] == design.planted[..5]
}

test "a word isn't taken from a finger to make a hiding place in the palm" {
  var design = Design("RAJ")
  expect design.plant(1, "RABBIT")
  moved = hide_along(design, [26, 32, 38]) else panic("no words")
  expect moved.planted[1] == "RABBIT"
}

// Whether a word could go back on its vine, if the page chose again for one of the vines it filled.
fn could_return(design: Design, moved: Design, vine: Vine, word: Str) -> Bool {
  var tries: List<Design> = [moved.with_word(vine, word)]
  for other, chosen in moved.planted {
    if other == vine or chosen is none or chosen == design.planted[other] { continue }
    for stand_in in words_for(design.name, moved.verdict().copies()[0], other) {
      tries.push(moved.with_word(other, stand_in).with_word(vine, word))
    }
  }

  tries.any(tried => tried.planted[vine] == word and tried.verdict() == moved.verdict())
}

// The best decoys are full of the name's letters, so they're the words that a move may clash with.
test "a move loses no word that the page could have made room for" (seed: u32) {
  var rng = random.new(seed)
  name = read_name(rng.choice(["Al", "Raj", "Anna", "Qasim", "Xavier"]) else panic("no names"))
  var design = auntie.hide(name) else panic("no route for {name}")
  for vine in 0..hand.vine_count { auntie.plant_top_word(edit design, vine) }

  for _ in 0..4 {
    route = random_route(name, edit rng) else panic("no route for {name}")
    moved = hide_along(design, route) else panic("no words for {name}")
    for vine, planted in design.planted {
      word = planted else continue
      expect moved.planted[vine] == word or not could_return(design, moved, vine, word)
    }
  }
}

// The page is frozen until these are found. They share one run, so that a slow search overruns it.
test "the glowing beads are found quickly for names that repeat themselves" {
  expect next_beads("ANANTHANARAY", []).size == 74
  for first in ["A", "E", "I", "O"] {
    for second in ["A", "B", "E", "L", "N", "R", "S", "T"] {
      expect not next_beads(read_name((first + second).repeat(6)), []).is_empty()
    }
  }
}
