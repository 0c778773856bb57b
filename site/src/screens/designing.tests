import test_tabs { css }
import ../test_helpers/player {
  beads_marked, letters_marked, open_sample, plant, plant_sam, select,
}

with test_tabs

test "a planted word shows on its vine, with its false starts counted and marked" {
  tab = plant_sam()
  expect tab.texts(css(".verdict p")) == ["SAM appears exactly once.", "1 false start"]
  plant(tab, "Index finger", "seesaw")
  expect tab.texts(css(".bead"))[4..10].join("") == "SEESAW"
  expect tab.texts(css(".verdict p"))[1] == "3 false starts"
  expect letters_marked(tab, "decoy") == "ASSS"
}

test "filling a bare vine moves on to the next, with an empty search" {
  tab = plant_sam()
  plant(tab, "Index finger", "garden")
  expect tab.texts(css(".picker h2")) == ["Middle finger"]
  expect tab.value("Search the words") == "" and tab.is_focused("Search the words")
}

test "the list says what each word would do" {
  tab = plant_sam()
  select(tab, "Index finger")
  tab.type("Search the words", "seesaw")
  expect tab.texts(css(".lure")) == ["SA…", "S…"]
  tab.type("Search the words", "samosa")
  expect tab.texts(css(".harm")) == ["2 copies"]
  tab.type("Search the words", "zzzz")
  expect tab.is_visible("No built-in word for this vine has those letters.")
  select(tab, "Thumb")
  tab.type("Search the words", "lace")
  expect tab.texts(css(".harm")) == ["no SAM"]
}

test "a word's three longest false starts are shown, and the rest are counted" {
  tab = open_sample()
  select(tab, "Swirl 3")
  tab.type("Search the words", "jasper")
  expect tab.texts(css(".lure")) == ["ARJ…", "ARJ…", "ARJ…"] and tab.texts(css(".more")) == ["+2"]
}

test "an extra copy is pointed out, on the hand and by its words" {
  tab = plant_sam()
  plant(tab, "Lower wrist", "samosa")
  expect tab.is_visible("SAM appears 2 times.")
  expect tab.texts(css(".verdict li .link")) == ["ROSES", "PUMA", "SAMOSA"]
  expect letters_marked(tab, "repeat") == "AAMMSS" and letters_marked(tab, "name") == ""
  tab.click(css(".verdict button", text: "SAMOSA"))
  tab.click("Remove SAMOSA")
  expect tab.is_visible("SAM appears exactly once.") and letters_marked(tab, "repeat") == ""
}

test "copies that share beads are each drawn and listed, and marked over any false start" {
  tab = plant_sam()

  // Both of the last two beads of DRESS touch the A of PUMA.
  plant(tab, "Left of the ring", "dress")
  expect tab.is_visible("SAM appears 2 times.")
  expect beads_marked(tab, "repeat") == [2, 3, 84, 85] and beads_marked(tab, "decoy").is_empty()
  expect tab.count(css(".trail.is-repeat")) == 2
  expect tab.texts(css(".verdict li .link")) == ["DRESS", "PUMA", "DRESS", "PUMA"]
}

test "a third copy is warned of, counted and listed too" {
  tab = plant_sam()
  plant(tab, "Lower wrist", "samosa")
  select(tab, "Index finger")
  tab.type("Search the words", "masque")
  expect tab.texts(css(".harm")) == ["3 copies"]
  tab.press_in("Search the words", "enter")
  expect tab.is_visible("SAM appears 3 times.")
  expect tab.texts(css(".verdict li .link")) == ["MASQUE", "ROSES", "PUMA", "SAMOSA"]
  expect beads_marked(tab, "repeat") == [2, 3, 4, 5, 6, 85, 91, 92, 93]
}

test "a name that lies along one vine is marked, but the groom can't be sent in" {
  tab = plant_sam()
  tab.click("Fill 16 bare vines at random")
  plant(tab, "Index finger", "samosa")
  select(tab, "Thumb")
  tab.type("Search the words", "lace")
  expect tab.texts(css(".harm")) == ["in plain sight"]
  tab.press_in("Search the words", "enter")
  expect tab.is_visible("SAM is in plain sight.") and tab.is_disabled("Send in the groom")
  expect beads_marked(tab, "name") == [4, 5, 6]
}

test "a word that's pointed at is tried on the hand, but isn't kept" {
  tab = plant_sam()
  select(tab, "Index finger")
  tab.type("Search the words", "garden")
  tab.hover(css(".choice"))
  expect tab.texts(css(".bead"))[4..10].join("") == "GARDEN"
  tab.hover("Another name")
  expect tab.texts(css(".bead"))[4..10].join("") == ""
}

test "losing the name is reported, and can be undone and redone" {
  tab = plant_sam()
  select(tab, "Thumb")
  tab.click("Remove PUMA")
  expect tab.is_visible("SAM isn’t on the hand.")
  tab.click("Undo")
  expect tab.is_visible("SAM appears exactly once.")
  tab.press("ctrl+shift+z")
  expect tab.is_visible("SAM isn’t on the hand.")
}

test "filling at random keeps the player's words, and is one step to undo" {
  tab = plant_sam()
  tab.click("Fill 16 bare vines at random")
  expect tab.count(css(".bead.is-bare")) == 0
  expect tab.is_visible("Thumb: PUMA") and tab.is_visible("SAM appears exactly once.")
  tab.click("Undo")
  expect tab.count(css(".bead.is-bare")) == 97 - 9
}

test "the arrows go round the vines in both directions" {
  tab = plant_sam()
  select(tab, "Thumb")
  tab.click("Previous vine")
  expect tab.texts(css(".picker h2")) == ["Lower wrist"]
  tab.click("Next vine")
  expect tab.texts(css(".picker h2")) == ["Thumb"]
}

test "the arrow keys try words on the hand, until the search is left" {
  tab = plant_sam()
  select(tab, "Index finger")
  tab.press_in("Search the words", "down")
  expect tab.texts(css(".bead"))[4..10].join("") == tab.texts(css(".word"))[1]
  tab.focus("Another name")
  expect tab.texts(css(".bead"))[4..10].join("") == ""
}
