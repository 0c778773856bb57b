import test_tabs { BrowserTab, css, open_blank_tab, role, wait }
import ./player {
  name_shown, open_sample, pick_sams_beads, plant, plant_sam, score, see_result, trace_sam, turn_to,
  words_planted,
}

with test_tabs

fn names_listed(tab: BrowserTab) -> List<Text> {
  tab.texts(css(".drafts .link")).map(link => link.replace("Carry on with ", ""))
}

fn remove(tab: BrowserTab, name: Str) {
  tab.click("Remove {name}")
  tab.click("Remove")
}

// Presses Undo and then Redo as far as each goes, and gives the names that were shown.
fn names_in_history(tab: BrowserTab) -> List<Text> {
  var names = [name_shown(tab)].list()
  for button in ["Undo", "Redo"] {
    while tab.is_enabled(button) {
      tab.click(button)
      names.push_unique(name_shown(tab))
    }
  }

  names
}

test "a mistyped name is removed once that's confirmed, and the others are as they were" {
  tab = plant_sam()
  sams = words_planted(tab)
  for name in ["Kabri", "Kabir"] { turn_to(tab, name) }
  kabirs = words_planted(tab)
  tab.click("Another name")
  tab.click("Remove KABRI")
  expect tab.has_text(role(:dialog), "Remove KABRI?") and not tab.has_text(role(:dialog), "best")
  if each(true, false) { tab.click("Cancel") } else { tab.press("escape") }
  expect names_listed(tab) == ["KABIR", "SAM", "KABRI"]

  remove(tab, "KABRI")
  expect names_listed(tab) == ["KABIR", "SAM"]
  tab.click("Carry on with KABIR")
  expect words_planted(tab) == kabirs and names_in_history(tab) == ["KABIR"]
  tab.click("Another name")
  expect names_listed(tab) == ["KABIR", "SAM"]
  tab.reload()
  expect names_listed(tab) == ["KABIR", "SAM"]
  tab.click("Carry on with SAM")
  expect words_planted(tab) == sams
}

test "canceling leaves Undo as it was" {
  tab = plant_sam()
  turn_to(tab, "Omar")
  tab.click("Another name")
  tab.click("Remove SAM")
  tab.click("Cancel")
  tab.click("Carry on with OMAR")
  expect names_in_history(tab) == ["OMAR", "SAM"]
}

test "a removed name starts afresh, with none of its old words" {
  tab = trace_sam()
  fresh = words_planted(tab)
  plant(tab, "Index finger", "garden")
  tab.click("Another name")
  remove(tab, "SAM")
  expect names_listed(tab).is_empty()
  tab.type("Whose name will you hide?", "Sam")
  tab.click("Begin")
  expect tab.is_visible("Choose a hiding place")
  pick_sams_beads(tab)
  expect words_planted(tab) == fresh and tab.is_disabled("Undo")
}

test "the open design can be removed, and its best is kept" {
  tab = open_sample()
  sample = words_planted(tab)
  see_result(tab)
  tab.click("Back to the design")
  for name in ["Omar", "Arjun"] { turn_to(tab, name) }
  tab.click("Another name")
  tab.click("Remove ARJUN")
  expect tab.has_text(role(:dialog), "Your best for ARJUN is kept.")
  tab.click("Remove")
  expect names_listed(tab) == ["OMAR"]

  tab.type("Whose name will you hide?", "Arjun")
  for button in ["Begin", "Choose for me"] { tab.click(button) }
  tab.click(css("footer > button"))
  see_result(tab)
  expect (score(tab).to_int() else panic("there's no score")) < 528
  expect tab.has_text(css(".record"), "Your best for ARJUN is 528.")
  tab.click("Bring it back")
  expect words_planted(tab) == sample
}

test "a name can be removed with the keyboard, and the focus stays in the list" {
  tab = trace_sam()
  turn_to(tab, "Omar")
  tab.click("Another name")
  tab.press_in("Carry on with SAM", "tab")
  expect tab.is_focused("Remove SAM")
  for key in ["enter", "tab", "enter"] { tab.press(key) }
  expect names_listed(tab) == ["OMAR"] and tab.is_focused(css(".drafts"))
}

test "the longest name can be removed on a phone" {
  tab = open_blank_tab()
  tab.add_touch_screen()
  tab.resize(320, 640)
  tab.visit("/")
  tab.type("Whose name will you hide?", "Muralidharan")
  for button in ["Begin", "Choose for me", "Another name"] { tab.click(button) }
  expect not tab.overflows_horizontally(css("html, .welcome"))
  tab.tap("Remove MURALIDHARAN")
  expect not tab.overflows_horizontally(role(:dialog))
  wait(1s)
  tab.tap("Remove")
  expect names_listed(tab).is_empty()
}
