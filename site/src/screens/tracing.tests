import test_tabs { BrowserTab, css, wait }
import ../test_helpers/player {
  begin, enter_name, letters_marked, open_design, open_phone, places_marked, trace_sam,
  words_planted,
}

with test_tabs

fn line(tab: BrowserTab) -> Text { tab.texts(css(".lateness p"))[0] }

fn says(count: Int) -> Text { "He reads {count} beads before this one, over six searches" }

const hint = "The bigger and darker a bead’s dot, the more beads he reads before it."

fn dot_on(bead: Bead) -> Text {
  css("[transform='translate({hand.points[bead].svg()})'] > .dot")
}

test "the name is hidden along the beads that were picked" {
  tab = trace_sam()
  expect tab.is_visible("Plant the decoys")
  beads = tab.texts(css(".bead"))
  expect [beads[85], beads[3], beads[2]] == ["S", "A", "M"]
  expect letters_marked(tab, "name") == "AMS"
}

test "only the beads beside the last one are offered, and a letter can be taken back" {
  tab = begin("Sam")
  expect tab.is_disabled("Take one back")
  tab.click("Left of the ring, bead 5")
  expect tab.is_visible("Now pick a glowing bead beside it for the A.")
  expect tab.count(css(".bead-button")) == 3
  tab.click("Take one back")
  expect tab.is_visible("Pick a glowing bead for the S.")
  expect letters_marked(tab, "name") == ""
}

test "the page can choose the hiding place" {
  tab = begin("Zoë")
  tab.click("Choose for me")
  expect letters_marked(tab, "name") == "EOZ"
}

test "a name can be traced with the keyboard" {
  tab = begin("Sam")
  tab.press_in("Left of the ring, bead 5", "enter")
  tab.press_in("Thumb, bead 4", "space")
  tab.press_in("Thumb, bead 3", "enter")
  expect tab.is_visible("SAM appears exactly once.")
}

test "reading the rules doesn't disturb a half-traced name" {
  tab = begin("Sam")
  tab.click("Left of the ring, bead 5")
  tab.click("How he searches")
  expect tab.is_visible("Your score")
  tab.click("Got it")
  expect not tab.is_visible("Your score") and letters_marked(tab, "name") == "S"
}

test "the glowing beads and a path's words are the quick search's, which may miss a bead" {
  tab = begin("Dev")
  for bead in ["Swirl 2, bead 3", "Swirl 2, bead 2"] { tab.click(bead) }
  expect places_marked(tab, "offered") == ["Swirl 1, bead 3", "Swirl 3, bead 1"]
  tab.click("Swirl 1, bead 3")
  expect words_planted(tab)[5..7] == ["LOVERS", "MEDLEY"]
  expect words_planted(tab).count(word => word == "bare") == 16

  // Swirl 1's fourth bead didn't glow for the V, although these words put it there.
  missed = open_design("DEV------CANVAS-MEDIAN-----------")
  expect missed.is_visible("DEV appears exactly once.")
  expect places_marked(missed, "name") == ["Swirl 1, bead 4", "Swirl 2, bead 2", "Swirl 2, bead 3"]
}

test "each glowing bead is shaded by how late he gets to it, with a key" {
  tab = begin("Sam")
  expect tab.count(css(".board .dot")) == tab.count(css(".bead.is-offered")) > 0
  expect [3, 72].map(bead => hand.bead_label(Size(bead)))
    == ["Thumb, bead 4", "Right of the ring, bead 5"]
  expect tab.attribute(dot_on(3), "data-shade") == "darkest"
  expect tab.attribute(dot_on(72), "data-shade") == "faint"
  expect tab.attribute(dot_on(3), "r") == "12" and tab.attribute(dot_on(72), "r") == "3"
  expect tab.texts(css(".lateness li"))
    == ["Earliest under 200", "Early 200–279", "Late 280–359", "Latest 360 and up"]

  tab.click("Left of the ring, bead 5")
  expect tab.count(css(".dot")) == 0
}

test "pointing at a bead or focusing it gives its figure, and whichever came last counts" {
  tab = begin("Sam")
  tab.hover("Thumb, bead 4")
  expect line(tab) == says(424)
  tab.focus("Right of the ring, bead 5")
  expect line(tab) == says(145)
  tab.hover("Left of the ring, bead 5")
  expect line(tab) == says(175)
  tab.hover("Cancel")
  expect line(tab) == says(145)
  tab.focus("Cancel")
  expect line(tab) == hint
}

test "the first bead's figure stays once it's picked, until it's taken back" {
  tab = begin("Sam")
  tab.click("Left of the ring, bead 5")
  tab.hover("Thumb, bead 4")
  expect line(tab) == says(175)
  tab.click("Thumb, bead 4")
  expect line(tab) == says(175)
  for _ in 0..2 { tab.click("Take one back") }
  expect line(tab) == hint
}

test "a phone shows the figure of the bead that's tapped, without scrolling" {
  tab = open_phone(360, 740)
  tab.visit("/")
  enter_name(tab, "Sam")
  wait(1s)
  expect not tab.overflows_horizontally(css("html, .panel"))
  tab.tap("Left of the ring, bead 5")
  box = tab.bounding_box(css(".lateness p"))
  expect line(tab) == says(175) and box.y + box.height <= 740.0
}
