// Moving the name, as the player does it. hiding.tests draws many more moves.
import test_tabs { BrowserTab, css }
import ./player { begin, words_planted }

with test_tabs

const swirls = ["Swirl 1, bead 2", "Swirl 2, bead 1", "Swirl 3, bead 1"]

fn hide_on_swirls(name: Str) -> BrowserTab {
  tab = begin(name)
  for bead in swirls { tab.click(bead) }
  tab
}

fn move_to(tab: BrowserTab, beads: [Str]) {
  tab.click("Move the name")
  for bead in beads { tab.click(bead) }
}

test "the name can be turned round on its own beads, in one step of Undo" {
  tab = hide_on_swirls("Sam")
  before = words_planted(tab)
  expect before[5..8] == ["ESCORT", "AFFIRM", "MARMOT"]
  move_to(tab, swirls.reversed())
  expect tab.is_visible("SAM appears exactly once.") and tab.is_visible("Swirl 2: AFFIRM")
  letters = tab.texts(css(".bead"))
  expect [letters[38], letters[32], letters[27]] == ["S", "A", "M"]
  tab.click("Undo")
  expect words_planted(tab) == before and tab.is_disabled("Undo")
}

test "a move that leaves each letter on its bead changes nothing" {
  (name, beads) = each(("Sam", swirls.list()), ("Bob", swirls.reversed()))
  tab = hide_on_swirls(name)
  before = words_planted(tab)
  move_to(tab, beads)
  expect words_planted(tab) == before and tab.is_disabled("Undo")
}
