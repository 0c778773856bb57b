import test_tabs { css, open_tab, wait }
import ./test_helpers/player {
  begin, fill_bare_vines, letters_marked, name_field, open_sample, pick_sams_beads, plant,
  plant_sam, trace_sam,
}

with test_tabs

test "the first screen has a finished hand, and can point out its name" {
  tab = open_tab("/")
  expect tab.texts(css(".bead")).join("").size == 97
  expect letters_marked(tab, "name") == ""
  tab.click("Find it yourself")
  tab.click("Show me where")
  expect letters_marked(tab, "name") == "AJNRU"
}

test "a name that can't be used is explained, until it's retyped" {
  tab = open_tab("/")
  tab.click("Begin")
  expect tab.is_visible("A name needs at least two letters.")
  tab.type(name_field, "q".repeat(12))
  expect not tab.is_visible("A name needs at least two letters.")
  tab.click("Begin")
  expect tab.is_visible("The built-in words can’t hide QQQQQQQQQQQQ. Try another spelling.")
}

test "the name is hidden along the beads that were picked" {
  tab = trace_sam()
  expect tab.is_visible("Plant the decoys")
  beads = tab.texts(css(".bead"))
  expect [beads[85], beads[3], beads[2]] == ["S", "A", "M"]
  expect letters_marked(tab, "name") == "AMS"
}

test "only the beads beside the last one are offered, and a letter can be taken back" {
  tab = begin("Sam")
  expect tab.is_disabled("Take one back")
  tab.click("Left of the ring, bead 5")
  expect tab.is_visible("Now pick a glowing bead beside it for the A.")
  expect tab.count(css(".bead-button")) == 3
  tab.click("Take one back")
  expect tab.is_visible("Pick a glowing bead for the S.")
  expect letters_marked(tab, "name") == ""
}

test "the page can choose the hiding place" {
  tab = begin("Zoë")
  tab.click("Choose for me")
  expect letters_marked(tab, "name") == "EOZ"
}

test "giving up halfway through a move leaves the design as it was" {
  tab = trace_sam()
  before = tab.texts(css(".bead"))
  tab.click("Move the name")
  tab.click("Upper wrist, bead 1")
  tab.click("Cancel")
  expect tab.texts(css(".bead")) == before
}

test "moving the name to where it already is leaves every word in place" {
  tab = plant_sam()
  plant(tab, "Ring finger", "rings")
  before = tab.texts(css(".bead"))
  tab.click("Move the name")
  pick_sams_beads(tab)
  expect tab.texts(css(".bead")) == before
}

test "each screen fits a phone, and opens with the hand in view" {
  tab = open_tab("/")
  tab.resize(360, 640)
  tab.type(name_field, "Muralidharan")
  for button in ["Begin", "Choose for me", "Next vine"] {
    tab.click(button)
    expect not tab.overflows_horizontally(css("html"))
  }

  fill_bare_vines(tab)
  tab.click("Send in the groom")
  wait(1s)
  expect not tab.overflows_horizontally(css("html"))
  expect tab.bounding_box(css(".board")).y >= 0.0
}

test "reading the rules doesn't disturb a half-traced name" {
  tab = begin("Sam")
  tab.click("Left of the ring, bead 5")
  tab.click("How he searches")
  expect tab.is_visible("Your score")
  tab.click("Got it")
  expect not tab.is_visible("Your score") and letters_marked(tab, "name") == "S"
}

test "a name can be traced with the keyboard" {
  tab = begin("Sam")
  tab.press_in("Left of the ring, bead 5", "enter")
  tab.press_in("Thumb, bead 4", "space")
  tab.press_in("Thumb, bead 3", "enter")
  expect tab.is_visible("SAM appears exactly once.")
}

test "clicking and typing at random never breaks the page" {
  set_time_limit(120s)
  tab = if each(true, false) { open_sample() } else { begin("Anna") }
  tab.run_random_steps(80)
}
