// The page never offers or picks a dropped word. compatibility.tests has the old saves with them.
import random
import test_tabs { BrowserTab, css }
import ./design { Design }
import ./filling
import ./glowing
import ./hand
import ./hiding
import ./name { Name }
import ./pattern { Bead }
import ./puzzle
import ./sample
import ./test_helpers/designs { aunties_design, read_design }
import ./test_helpers/player {
  beads_marked, begin, hide_on_swirls, open_design, open_sample, places_marked, plant, select,
  words_planted,
}
import ./words

with test_tabs

const twelve = [
  "AFFAIR", "BEEF", "FEUD", "JINX", "JINXED", "LAGER", "LAMENT", "LONELY", "TIPSY", "UNWED", "VEAL",
  "WINE",
]

const faisal = "FAISAL--------------SAGA-GALA--MOTIF-UNWRAP"

// As it might have been saved before the words were dropped.
const old_faisal = "FAISAL---AFFAIR-----------SAGA-GALA--MOTIF-UNWRAP"

fn dropped_in(design: Design) -> List<Text> {
  design.planted.filter_map(word => word).filter(word => twelve.has(word))
}

fn dropped_on(tab: BrowserTab) -> List<Text> { words_planted(tab).filter(word => twelve.has(word)) }

fn words_offered(tab: BrowserTab) -> List<Text> { tab.texts(css(".word")) }

fn search(tab: BrowserTab, typed: Str) -> List<Text> {
  tab.type("Search the words", typed)
  words_offered(tab)
}

fn prompt(tab: BrowserTab) -> Text? { tab.attribute("Search the words", "placeholder") }

test "the search box doesn't count the dropped words" {
  tab = open_sample()
  select(tab, "Thumb")
  expect prompt(tab) == "Search 1,127 words of 4 letters"
  select(tab, "Ring finger")
  expect prompt(tab) == "Search 1,437 words of 5 letters"
  select(tab, "Index finger")
  expect prompt(tab) == "Search 1,572 words of 6 letters"
}

test "a dropped word can't be found or planted, but one that has it inside can" {
  tab = open_sample()
  select(tab, "Thumb")
  expect search(tab, "bee") == ["BEEN", "BEES", "BEET"]
  expect search(tab, "beef") == []
  expect tab.is_visible("No built-in word for this vine has those letters.")
  tab.press_in("Search the words", "enter")
  expect tab.is_visible("Thumb: DEAR") and tab.is_disabled("Undo")

  select(tab, "Ring finger")
  expect search(tab, "wine") == ["TWINE"]
  tab.press_in("Search the words", "enter")
  expect tab.is_visible("Ring finger: TWINE")
}

test "typing in the search box finds none of the twelve dropped words" {
  tab = open_sample()
  for word in twelve {
    select(tab, ["Thumb", "Ring finger", "Index finger"][word.size - 4])
    expect search(tab, word) == []
  }
}

test "the words below a dropped one move up, in the same order" {
  tab = open_design(faisal)
  select(tab, "Middle finger")
  expect words_offered(tab)[..4] == ["SAFARI", "AFFIRM", "AFFORD", "FAIRLY"]
}

test "an old design's dropped word isn't on its own vine's list, but Undo brings it back" {
  tab = open_design(old_faisal)
  select(tab, "Middle finger")
  expect tab.is_visible("Remove AFFAIR") and search(tab, "affair") == []
  plant(tab, "Middle finger", "safari")
  expect words_planted(tab)[2] == "SAFARI"
  tab.click("Undo")
  expect words_planted(tab)[2] == "AFFAIR"
}

test "the first screen's sample has no dropped word" {
  expect not sample.arjun.design.planted.any(word => words.dropped.has(word else ""))
}

test "the words that are found for a traced hiding place aren't dropped ones" {
  tab = hide_on_swirls("Sam")
  expect tab.is_visible("SAM appears exactly once.") and beads_marked(tab, "name") == [27, 32, 38]
  expect words_planted(tab).count(word => word != "bare") == 3 and dropped_on(tab) == []
}

test "a bead that only a dropped word could serve doesn't glow" {
  tab = begin("Jinay")
  for bead in 1..=2 { tab.click("Lower left of the ring, bead {bead}") }
  expect tab.is_visible("Now pick a glowing bead beside it for the N.")
  expect places_marked(tab, "offered") == ["Swirl 4, bead 1", "Swirl 4, bead 2"]
}

// Follows every glowing bead from here on.
fn expect_all_hidden(name: Name, path: [Bead]) {
  if path.size == name.size {
    design = hiding.hide_along(Design(name), path) else panic("no words for {name}")
    expect design.verdict() is :hidden(_) and dropped_in(design) == []
    return
  }

  offered = glowing.next_beads(name, path)
  expect not offered.is_empty()
  for bead in offered { expect_all_hidden(name, path + [bead]) }
}

test "every glowing bead leads to a hidden name, for names that dropped words used to serve" {
  expect_all_hidden(each("JINX", "JINAY", "FELIX"), [])
}

test "the name isn't checked against the dropped words" {
  word = twelve[each(0..twelve.size)]
  tab = begin(word[..1] + word[1..].lower_ascii())
  tab.click("Choose for me")
  expect tab.is_visible("{word} appears exactly once.") and dropped_on(tab) == []
}

test "filling at random never picks a dropped word" {
  var rng = random.new(1)
  for _ in 0..200 {
    var design = read_design(faisal)
    filling.fill_bare_vines(edit design, edit rng)
    expect design.bare_count() == 0 and design.verdict() is :hidden(_)
    expect dropped_in(design) == []
  }
}

test "filling an old design, or moving its name, keeps its dropped word and adds none" {
  tab = open_design(old_faisal)
  tab.click("Fill 13 bare vines at random")
  expect tab.is_visible("FAISAL appears exactly once.") and not words_planted(tab).has("bare")
  expect dropped_on(tab) == ["AFFAIR"]

  var rng = random.new(1)
  path = glowing.random_path("FAISAL", edit rng) else panic("no path")
  expect path.all(bead => hand.layout.vine_of[bead] != 2)
  moved = hiding.hide_along(read_design(old_faisal), path) else panic("no words")
  expect moved.verdict() == :hidden(path) and moved.planted[2] == "AFFAIR"
  expect dropped_in(moved) == ["AFFAIR"]
}

test "Auntie finishes a fair design with no dropped word, and the same one every time" {
  name: Name = each("FAISAL", "FELIX", "JIM")
  hers = aunties_design(name)
  expect puzzle.from_design(hers) is not none and dropped_in(hers) == []
  expect aunties_design(name) == hers
}
