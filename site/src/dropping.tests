// The page never offers or picks a dropped word. compatibility.tests has the old saves with them.
import test_tabs { BrowserTab, css }
import ./player { open_design, open_sample, plant, select, words_planted }
import ./sample
import ./words

with test_tabs

const twelve = [
  "AFFAIR", "BEEF", "FEUD", "JINX", "JINXED", "LAGER", "LAMENT", "LONELY", "TIPSY", "UNWED", "VEAL",
  "WINE",
]

const faisal = "FAISAL--------------SAGA-GALA--MOTIF-UNWRAP"

fn listed(tab: BrowserTab) -> List<Text> { tab.texts(css(".word")) }

fn search(tab: BrowserTab, typed: Str) -> List<Text> {
  tab.type("Search the words", typed)
  listed(tab)
}

fn prompt(tab: BrowserTab) -> Text? { tab.attribute("Search the words", "placeholder") }

test "the search box doesn't count the dropped words" {
  tab = open_sample()
  select(tab, "Thumb")
  expect prompt(tab) == "Search 1,127 words of 4 letters"
  select(tab, "Ring finger")
  expect prompt(tab) == "Search 1,437 words of 5 letters"
  select(tab, "Index finger")
  expect prompt(tab) == "Search 1,572 words of 6 letters"
}

test "a dropped word can't be found or planted, but one that has it inside can" {
  tab = open_sample()
  select(tab, "Thumb")
  expect search(tab, "bee") == ["BEEN", "BEES", "BEET"]
  expect search(tab, "beef") == []
  expect tab.is_visible("No built-in word for this vine has those letters.")
  tab.press_in("Search the words", "enter")
  expect tab.is_visible("Thumb: DEAR") and tab.is_disabled("Undo")

  select(tab, "Ring finger")
  expect search(tab, "wine") == ["TWINE"]
  tab.press_in("Search the words", "enter")
  expect tab.is_visible("Ring finger: TWINE")
}

test "typing finds none of the twelve" {
  tab = open_sample()
  for word in twelve {
    select(tab, ["Thumb", "Ring finger", "Index finger"][word.size - 4])
    expect search(tab, word) == []
  }
}

test "the words below a dropped one move up, in the same order" {
  tab = open_design(faisal)
  select(tab, "Middle finger")
  expect listed(tab)[..4] == ["SAFARI", "AFFIRM", "AFFORD", "FAIRLY"]
}

test "an old design's dropped word isn't on its own vine's list, but Undo brings it back" {
  tab = open_design("FAISAL---AFFAIR-----------SAGA-GALA--MOTIF-UNWRAP")
  select(tab, "Middle finger")
  expect tab.is_visible("Remove AFFAIR") and search(tab, "affair") == []
  plant(tab, "Middle finger", "safari")
  expect words_planted(tab)[2] == "SAFARI"
  tab.click("Undo")
  expect words_planted(tab)[2] == "AFFAIR"
}

test "the first screen's sample has no dropped word" {
  expect not sample.arjun.design.planted.any(word => words.dropped.has(word else ""))
}
