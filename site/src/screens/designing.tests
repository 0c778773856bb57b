import test_tabs { css }
import ../test_helpers/player { beads_marked, letters_marked, plant, plant_sam, select }

with test_tabs

test "a planted word shows on its vine, with its false starts counted and marked" {
  tab = plant_sam()
  expect tab.texts(css(".verdict p")) == ["SAM appears exactly once.", "1 false start"]
  plant(tab, "Index finger", "seesaw")
  expect tab.texts(css(".bead"))[4..10].join("") == "SEESAW"
  expect tab.texts(css(".verdict p"))[1] == "3 false starts"
  expect letters_marked(tab, "decoy") == "ASSS"
}

test "filling a bare vine moves on to the next, with an empty search" {
  tab = plant_sam()
  plant(tab, "Index finger", "garden")
  expect tab.texts(css(".picker h2")) == ["Middle finger"]
  expect tab.value("Search the words") == "" and tab.is_focused("Search the words")
}

test "the groom can't be sent in until every vine is filled and the name appears just once" {
  tab = plant_sam()
  expect not tab.is_visible("Send in the groom")
  tab.click("Fill 16 bare vines at random")
  plant(tab, "Index finger", "samosa")
  expect tab.is_disabled("Send in the groom")
  tab.click("Undo")
  tab.click("Send in the groom")
  tab.click("Skip to the end")
  expect tab.is_visible("He found SAM")
  tab.click("Back to the design")
  expect tab.is_visible("Thumb: PUMA")
}

test "a name that lies along one vine is marked, but the groom can't be sent in" {
  tab = plant_sam()
  tab.click("Fill 16 bare vines at random")
  plant(tab, "Index finger", "samosa")
  select(tab, "Thumb")
  tab.type("Search the words", "lace")
  expect tab.texts(css(".harm")) == ["in plain sight"]
  tab.press_in("Search the words", "enter")
  expect tab.is_visible("SAM is in plain sight.") and tab.is_disabled("Send in the groom")
  expect beads_marked(tab, "name") == [4, 5, 6]
}

test "losing the name is reported, and can be undone and redone" {
  tab = plant_sam()
  select(tab, "Thumb")
  tab.click("Remove PUMA")
  expect tab.is_visible("SAM isn’t on the hand.")
  tab.click("Undo")
  expect tab.is_visible("SAM appears exactly once.")
  tab.press("ctrl+shift+z")
  expect tab.is_visible("SAM isn’t on the hand.")
}

test "filling at random keeps the player's words, and is one step to undo" {
  tab = plant_sam()
  tab.click("Fill 16 bare vines at random")
  expect tab.count(css(".bead.is-bare")) == 0
  expect tab.is_visible("Thumb: PUMA") and tab.is_visible("SAM appears exactly once.")
  tab.click("Undo")
  expect tab.count(css(".bead.is-bare")) == 97 - 9
}
