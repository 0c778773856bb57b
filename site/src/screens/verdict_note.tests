import test_tabs { BrowserTab, css, wait }
import ../code
import ../sample
import ../shapes
import ../test_helpers/designs { hannah }
import ../test_helpers/player {
  beads_marked, letters_marked, open_design, open_phone, plant, plant_sam, select,
}

with test_tabs

// The first two differ only in the order of their Ns. Bead 75 is the third on the lower right.
const paths: List<Trail> = [
  [55, 48, 42, 47, 43, 74],
  [55, 48, 47, 42, 43, 74],
  [55, 48, 47, 42, 75, 74],
]

fn shows_picked(tab: BrowserTab, number: Int) -> Bool {
  path = paths[number - 1]
  tab.texts(css(".copy-number[aria-pressed=true]")) == ["{number}"]
    and tab.attribute(css(".trail.is-picked_copy"), "d") == shapes.line(path)
    and beads_marked(tab, "picked_copy") == path.sorted().map(bead => Int(bead))
    and tab.count(css(".trail.is-repeat")) == 2
}

fn shows_none_picked(tab: BrowserTab) -> Bool {
  tab.count(css(".is-picked_copy, .has-picked-copy, .place, .copy-number[aria-pressed=true]")) == 0
}

test "an extra copy is pointed out, on the hand and by its words" {
  tab = plant_sam()
  plant(tab, "Lower wrist", "samosa")
  expect tab.is_visible("SAM appears 2 times.")
  expect tab.texts(css(".verdict li .link")) == ["ROSES", "PUMA", "SAMOSA"]
  expect letters_marked(tab, "repeat") == "AAMMSS" and letters_marked(tab, "name") == ""
  tab.click(css(".verdict button", text: "SAMOSA"))
  tab.click("Remove SAMOSA")
  expect tab.is_visible("SAM appears exactly once.") and letters_marked(tab, "repeat") == ""
}

test "copies that share beads are each drawn and listed, and marked over any false start" {
  tab = plant_sam()

  // Both of the last two beads of DRESS touch the A of PUMA.
  plant(tab, "Left of the ring", "dress")
  expect tab.is_visible("SAM appears 2 times.")
  expect beads_marked(tab, "repeat") == [2, 3, 84, 85] and beads_marked(tab, "decoy").is_empty()
  expect tab.count(css(".trail.is-repeat")) == 2
  expect tab.texts(css(".verdict li .link")) == ["DRESS", "PUMA", "DRESS", "PUMA"]
}

test "a third copy of the name is warned of, counted and listed" {
  tab = plant_sam()
  plant(tab, "Lower wrist", "samosa")
  select(tab, "Index finger")
  tab.type("Search the words", "masque")
  expect tab.texts(css(".harm")) == ["3 copies"]
  tab.press_in("Search the words", "enter")
  expect tab.is_visible("SAM appears 3 times.")
  expect tab.texts(css(".verdict li .link")) == ["MASQUE", "ROSES", "PUMA", "SAMOSA"]
  expect beads_marked(tab, "repeat") == [2, 3, 4, 5, 6, 85, 91, 92, 93]
}

test "extra copies are numbered, and pointing at a number or focusing it picks out that copy" {
  tab = open_design(hannah)
  expect tab.texts(css(".copy-number")) == ["1", "2", "3"] and shows_none_picked(tab)
  expect hand.bead_label(75) == "Lower right of the ring, bead 3"
  is_pointer = each(true, false)
  for number in 1..=3 {
    button = "Pick out copy {number}"
    if is_pointer { tab.hover(button) } else { tab.focus(button) }
    expect shows_picked(tab, number)
    expect beads_marked(tab, "repeat") == [if number == 3 { 43 } else { 75 }]
  }

  if is_pointer { tab.hover("Another name") } else { tab.focus("Another name") }
  expect shows_none_picked(tab) and tab.count(css(".trail.is-repeat")) == 3
}

test "two copies on the same beads are told apart by the numbers beside them" {
  tab = open_design(hannah)
  for number in 1..=2 {
    tab.hover("Pick out copy {number}")
    expect tab.texts(css(".place")) == ["1", "2", "3", "4", "5", "6"]
    for i, spot in shapes.label_spots(paths[number - 1]) {
      expect tab.texts(css(".place[transform='translate({spot.svg()})']")) == ["{i + 1}"]
      nearest = hand.points.min_by(point => point.distance_to(spot).to_int_clamped())
      expect nearest == hand.points[paths[number - 1][i]]
    }
  }
}

test "a tap picks out a copy on a phone" {
  tab = open_phone(360, 740)
  tab.store(:local, "design", "\"{hannah}\"")
  tab.visit("/")
  tab.tap("Carry on with HANNAH")
  for number in [3, 1] {
    wait(1s)
    tab.tap("Pick out copy {number}")
    expect shows_picked(tab, number)
  }

  expect not tab.overflows_horizontally(css("html, .verdict ol"))
}

test "a copy isn't picked out over a word that would break it, or once it has gone" {
  tab = open_design(hannah)
  select(tab, "Lower right of the ring")
  tab.type("Search the words", "chip")
  tab.focus("Pick out copy 3")
  tab.hover(css(".word", text: "CHIP"))
  expect tab.count(css(".is-picked_copy")) == 0 and tab.count(css(".trail.is-repeat")) == 2
  tab.hover("Another name")
  expect shows_picked(tab, 3)

  other = open_design(hannah)
  plant(other, "Lower right of the ring", "chip")
  expect tab.texts(css(".copy-number")) == ["1", "2"] and shows_none_picked(tab)
  other.click("Undo")
  expect tab.count(css(".copy-number")) == 3 and shows_none_picked(tab)
}

fn is_cut_off(tab: BrowserTab) -> Bool {
  list = tab.bounding_box(css(".verdict ol"))
  last = tab.bounding_box(css(".verdict li:last-child"))
  last.y + last.height > list.y + list.height + 1.0
}

test "the list of copies says to scroll when there are more than fit, and only then" {
  width = each(320, 1280)
  few = open_design(hannah)
  few.resize(width, 700)
  expect not is_cut_off(few) and few.count(css(".more-copies")) == 0

  (name, count) = each(("AR", 32), ("ARM", 4))
  many = open_design(code.encode(sample.arjun.design).replace("ARJUN", name))
  many.resize(width, 700)
  expect is_cut_off(many) and many.is_visible("Scroll the list to see all {count}.")
}
