// These fill Chromium's real storage, which refuses a write only if that makes it too full.
import test_tabs { BrowserTab, css, wait }
import ./player {
  name_shown, names_listed, open_sample, plant, score, see_result, trace_sam, turn_to,
  words_planted,
}

with test_tabs

// In characters, of keys and values. Stet keeps a note of its own there, which a test can't list.
const quota = 5 * 1024 * 1024
const stets_note = 102

const filler = "other data"

fn make_room(tab: BrowserTab) { tab.store(:local, filler, none) }

fn fill_storage(tab: BrowserTab, free: Int) {
  wait(1s)
  used = tab.stored_keys(:local)
    .filter(key => key != filler)
    .sum(key => key.size + (tab.stored(:local, key) else "").size)
  tab.store(:local, filler, "x".repeat(Size(quota - stets_note - used - filler.size - free)))
}

fn is_warned(tab: BrowserTab) -> Bool {
  tab.has_text(css("body"), "Your changes couldn't be saved on this device.")
}

// ARJUN is saved, and there's no room for SAM, which is open.
fn begin_unsaved_sam() -> BrowserTab {
  tab = open_sample()
  fill_storage(tab, 50)
  expect not is_warned(tab)
  turn_to(tab, "Sam")
  expect is_warned(tab) and tab.is_visible("SAM appears exactly once.")
  tab
}

test "beginning a name that there's no room for leaves the saved design as it was" {
  arjuns = words_planted(open_sample())
  tab = begin_unsaved_sam()
  plant(tab, "Index finger", "garden")
  expect tab.is_visible("Index finger: GARDEN") and is_warned(tab)
  tab.reload()
  expect names_listed(tab) == ["ARJUN"]
  tab.click("Carry on with ARJUN")
  expect words_planted(tab) == arjuns
  see_result(tab)
  expect score(tab) == "528"
}

test "once there's room again, the next change saves both names" {
  tab = begin_unsaved_sam()
  make_room(tab)
  plant(tab, "Index finger", "garden")
  expect not is_warned(tab)
  tab.reload()
  expect names_listed(tab) == ["SAM", "ARJUN"]
  tab.click("Carry on with SAM")
  expect tab.is_visible("Index finger: GARDEN")
}

test "carrying on with another name leaves the saved design as it was" {
  tab = trace_sam()
  turn_to(tab, "Omar")
  tab.click(css("footer > button"))
  omars = words_planted(tab)
  expect not omars.has("bare")
  fill_storage(tab, 50)
  for button in ["Another name", "Carry on with SAM"] { tab.click(button) }
  expect name_shown(tab) == "SAM" and is_warned(tab)
  tab.reload()
  expect names_listed(tab).sorted() == ["OMAR", "SAM"]
  tab.click("Carry on with OMAR")
  expect words_planted(tab) == omars
}
