// Moving the name, as the player does it. hiding.tests draws many more moves.
import test_tabs { BrowserTab, css }
import ./test_helpers/player {
  hide_on_swirls, line_shown, open_design, pick_sams_beads, plant, plant_sam, swirls, trace_sam,
  words_planted,
}

with test_tabs

fn move_to(tab: BrowserTab, beads: [Str]) {
  tab.click("Move the name")
  for bead in beads { tab.click(bead) }
}

test "giving up halfway through a move leaves the design as it was" {
  tab = trace_sam()
  before = tab.texts(css(".bead"))
  tab.click("Move the name")
  tab.click("Upper wrist, bead 1")
  tab.click("Cancel")
  expect tab.texts(css(".bead")) == before
}

test "moving the name to where it already is leaves every word in place" {
  tab = plant_sam()
  plant(tab, "Ring finger", "rings")
  before = tab.texts(css(".bead"))
  tab.click("Move the name")
  pick_sams_beads(tab)
  expect tab.texts(css(".bead")) == before
}

test "the name can be turned round on its own beads, in one step of Undo" {
  tab = hide_on_swirls("Sam")
  before = words_planted(tab)
  expect before[5..8] == ["ESCORT", "AFFIRM", "MARMOT"]
  move_to(tab, swirls.reversed())
  expect tab.is_visible("SAM appears exactly once.") and tab.is_visible("Swirl 2: AFFIRM")
  letters = tab.texts(css(".bead"))
  expect [letters[38], letters[32], letters[27]] == ["S", "A", "M"]
  tab.click("Undo")
  expect words_planted(tab) == before and tab.is_disabled("Undo")
}

test "a move that leaves each letter on its bead changes nothing" {
  (name, beads) = each(("Sam", swirls.list()), ("Bob", swirls.reversed()))
  tab = hide_on_swirls(name)
  before = words_planted(tab)
  move_to(tab, beads)
  expect words_planted(tab) == before and tab.is_disabled("Undo")
}

// Gives the design's words that are no longer on their vines.
fn lost_in_move(line: Str, beads: [Str]) -> List<Text> {
  tab = open_design(line)
  before = words_planted(tab)
  move_to(tab, beads)
  expect tab.is_visible("{line.cut('-').0} appears exactly once.")
  after = words_planted(tab)
  var lost = List<Text>()
  for vine, word in before {
    if after[vine] != word { lost.push(word) }
  }

  lost
}

const dev = "DEV-DEED-WEDDED-BEADED-EDGED-JADED-FOLDED-DEDUCE-DECADE-GILDED-INDEED-DRIVER-DECIDE-"
  + "EMBED-DEEP-AIDE-ELDER-SPEED-HIDDEN"

const devs_new_path = ["Swirl 3, bead 6", "Swirl 3, bead 5", "Lower right of the ring, bead 3"]

test "a move keeps a word if two of the path's vines can take other words" {
  lost = lost_in_move(dev, devs_new_path)
  expect ["INDEED", "DRIVER"].any(either => lost.join(" ") == "DECADE GILDED {either} DEEP")
}

test "the same move always picks the same words, and gives up the same ones" {
  tab = open_design(dev)
  move_to(tab, devs_new_path)
  expect line_shown(tab)
    == "DEV-DEED-WEDDED-BEADED-EDGED-JADED-FOLDED-DEDUCE-ADORED--INDEED--DECIDE-EMBED-DIVA-AIDE-"
      + "ELDER-SPEED-HIDDEN"
  expect tab.texts(css(".verdict p")) == ["DEV appears exactly once.", "44 false starts"]
}

test "a move leaves no vine bare for the sake of words that the page picked" {
  lost = lost_in_move(
    "OMAR-AFAR-UPROAR-ABOARD-AROMA-MANOR-MAROON-MARINA-POTATO-MARMOT-FARMER-MADRAS-MARROW-ARDOR-"
      + "MORE-MAMA-RADAR-RAZOR-HOORAY",
    [
      "Swirl 6, bead 2",
      "Top of the ring, bead 2",
      "Middle finger, bead 6",
      "Middle finger, bead 5",
    ],
  )
  expect lost == ["ABOARD", "MADRAS", "MARROW"]
}

test "a move keeps a word on the path that already has the right letter" {
  lost = lost_in_move(
    "AARON-NAAN-MARINA-INDOOR-BROWN-APRON-LAGOON-NARROW-BONBON-MAROON-RUNNER-HANGAR-NATION-SONAR-"
      + "RANK-AFAR-ROWAN-ACORN-ORATOR",
    ["Swirl 4, bead 6", "Swirl 5, bead 6", "Swirl 6, bead 6", "Swirl 1, bead 1", "Swirl 2, bead 1"],
  )
  expect lost == ["LAGOON", "MAROON", "RUNNER"]
}
