// What's saved, and what's warned of, when the browser has little or no room.
import json { Json }
import random
import test_tabs { BrowserTab, css, open_tab }
import ./test_helpers/designs
import ./test_helpers/player {
  carry_on_with, fill_bare_vines, line_shown, name_shown, names_listed, open_sample, plant,
  plant_sam, remove, score, see_result, trace_sam, turn_to, words_planted,
}
import ./test_helpers/quota { fill_storage, make_room }
import ./test_helpers/sessions { Act, Turn, draw_turn, is_designing, play }

with test_tabs

fn is_warned(tab: BrowserTab) -> Bool {
  tab.has_text(css("body"), "Your changes couldn't be saved on this device.")
}

// ARJUN is saved, and there's no room for SAM, which is open.
fn begin_unsaved_sam() -> BrowserTab {
  tab = open_sample()
  fill_storage(tab, 50)
  expect not is_warned(tab)
  turn_to(tab, "Sam")
  expect is_warned(tab) and tab.is_visible("SAM appears exactly once.")
  tab
}

test "the game can still be played when nothing can be saved" {
  tab = plant_sam()
  tab.set_storage_full(true)
  plant(tab, "Index finger", "garden")
  expect tab.is_visible("Index finger: GARDEN")
}

test "beginning a name that there's no room for leaves the saved design as it was" {
  arjuns = words_planted(open_sample())
  tab = begin_unsaved_sam()
  plant(tab, "Index finger", "garden")
  expect tab.is_visible("Index finger: GARDEN") and is_warned(tab)
  tab.reload()
  expect names_listed(tab) == ["ARJUN"]
  tab.click("Carry on with ARJUN")
  expect words_planted(tab) == arjuns
  see_result(tab)
  expect score(tab) == "528"
}

test "once there's room again, the next change saves both names" {
  tab = begin_unsaved_sam()
  make_room(tab)
  plant(tab, "Index finger", "garden")
  expect not is_warned(tab)
  tab.reload()
  expect names_listed(tab) == ["SAM", "ARJUN"]
  tab.click("Carry on with SAM")
  expect tab.is_visible("Index finger: GARDEN")
}

test "a dismissed warning stays away until another change is refused" {
  tab = begin_unsaved_sam()
  tab.click("Try again")
  expect is_warned(tab)
  tab.click("Dismiss")
  tab.click("Next vine")
  expect not is_warned(tab)
  plant(tab, "Index finger", "garden")
  expect is_warned(tab)
}

test "a change that needs no more room is saved, while the warning stays for one that does" {
  tab = begin_unsaved_sam()
  turn_to(tab, "Arjun")
  plant(tab, "Thumb", "mint")
  expect is_warned(tab)
  tab.reload()
  expect names_listed(tab) == ["ARJUN"]
  tab.click("Carry on with ARJUN")
  expect tab.is_visible("Thumb: MINT")
  see_result(tab)
  expect score(tab) == "510"
}

test "a removal that makes room saves the design that was waiting for it" {
  tab = begin_unsaved_sam()
  sams = words_planted(tab)
  tab.click("Another name")
  remove(tab, "ARJUN")
  expect not is_warned(tab)
  tab.reload()
  expect names_listed(tab) == ["SAM"]
  tab.click("Carry on with SAM")
  expect words_planted(tab) == sams
}

test "carrying on with another name leaves the saved design as it was" {
  tab = trace_sam()
  turn_to(tab, "Omar")
  fill_bare_vines(tab)
  omars = words_planted(tab)
  expect not omars.has("bare")
  fill_storage(tab, 50)
  for button in ["Another name", "Carry on with SAM"] { tab.click(button) }
  expect name_shown(tab) == "SAM" and is_warned(tab)
  tab.reload()
  expect names_listed(tab).sorted() == ["OMAR", "SAM"]
  tab.click("Carry on with OMAR")
  expect words_planted(tab) == omars
}

test "work on several names can be played without room, and is all saved once there is some" {
  tab = begin_unsaved_sam()
  plant(tab, "Index finger", "garden")
  for name in ["Omar", "Arjun"] { turn_to(tab, name) }
  plant(tab, "Thumb", "mint")
  turn_to(tab, "Sam")
  expect tab.is_visible("Index finger: GARDEN") and is_warned(tab)
  make_room(tab)
  tab.click("Try again")
  expect not is_warned(tab)
  tab.reload()
  expect names_listed(tab).sorted() == ["ARJUN", "OMAR", "SAM"]
  tab.click("Carry on with ARJUN")
  expect tab.is_visible("Thumb: MINT")
}

test "any design can be removed while others wait for room, and the saved ones are kept" {
  tab = trace_sam()
  turn_to(tab, "Omar")
  fill_storage(tab, 0)
  for name in ["Muralidharan", "Raj"] { turn_to(tab, name) }
  tab.click("Another name")
  removed = each("SAM", "OMAR", "RAJ")
  remove(tab, removed)
  expect names_listed(tab).size == 3 and not names_listed(tab).has(removed)
  tab.reload()
  expect not names_listed(tab).has(removed)
  expect ["SAM", "OMAR"].all(name => name == removed or names_listed(tab).has(name))
}

test "another tab's removal takes this one's unsaved changes to that design, and to no other" {
  first = trace_sam()
  turn_to(first, "Omar")
  fill_storage(first, 0)
  turn_to(first, "Sam")
  plant(first, "Index finger", "garden")
  second = open_tab("/")
  if each(true, false) {
    remove(second, "SAM")
    expect names_listed(first) == ["OMAR"] and not is_warned(first)
  } else {
    remove(second, "OMAR")
    plant(first, "Middle finger", "bazaar")
    second.click("Carry on with SAM")
    expect second.is_visible("Index finger: GARDEN") and not is_warned(first)
  }
}

test "another tab's change to a design wins over this one's unsaved change to it" {
  first = trace_sam()
  fill_storage(first, 0)
  plant(first, "Index finger", "garden")
  expect is_warned(first)
  make_room(first)
  second = carry_on_with("SAM")
  plant(second, "Middle finger", "bazaar")
  expect first.is_visible("Middle finger: BAZAAR") and first.is_visible("Index finger: bare")
  expect not is_warned(first) and first.is_disabled("Undo")
}

test "a best that there was no room for is saved with the next change" {
  tab = open_sample()
  fill_storage(tab, 50)
  see_result(tab)
  expect is_warned(tab) and tab.stored(:local, "records") is none
  make_room(tab)
  tab.click("Back to the design")
  plant(tab, "Thumb", "mint")
  expect not is_warned(tab)
  tab.reload()
  tab.click("Carry on with ARJUN")
  see_result(tab)
  expect tab.has_text(css(".record"), "Your best for ARJUN is 528.")
}

test "a best that there was no room for never overwrites another tab's" {
  tab = open_sample()
  fill_storage(tab, 50)
  see_result(tab)
  make_room(tab)
  tab.store(:local, "records", `{"best_by_name":{"SAM":"` + designs.sam + `"}}`)
  tab.click("Back to the design")
  plant(tab, "Little finger", "arena")
  see_result(tab)
  expect tab.stored(:local, "records")?.contains(designs.sam) == true
}

test "a removal that there was no room to count is warned of, and counted once there is some" {
  tab = open_sample()
  see_result(tab)
  for button in ["Back to the design", "Another name"] { tab.click(button) }
  tab.set_storage_full(true)
  remove(tab, "ARJUN")
  expect is_warned(tab) and tab.stored(:local, "removals") is none
  tab.set_storage_full(false)
  tab.click("Try again")
  expect not is_warned(tab)
  expect tab.stored(:local, "removals") == `{"count_by_name":{"ARJUN":1}}`
}

data StoredDrafts { by_name: Map<Text, Text> }
StoredDrafts is Json

// The line that a reload would find for each name.
fn saved_lines(tab: BrowserTab) -> Map<Text, Text> {
  var lines = json.decode<StoredDrafts>(tab.stored(:local, "drafts") else `{"by_name":{}}`).by_name
  open = json.decode<Text>(tab.stored(:local, "design") else `""`)
  if open != "" { lines[open.cut('-').0] = open }
  lines
}

const grooms: List<Text> = ["ARJUN", "SAM", "OMAR", "RAJ"]

const acts: List<Act> = [
  :begin, :fill, :plant, :undo, :redo, :remove, :reload, :squeeze, :make_room, :begin, :begin,
  :begin, :plant, :squeeze, :squeeze,
]

fn line_if_designing(tab: BrowserTab) -> Text? {
  if is_designing(tab) { line_shown(tab) } else { none }
}

// A session takes a while, so a few long ones are drawn.
test "however full the storage is, no saved design is lost, and unsaved work is warned of" {
  set_time_limit(240s)
  (seed, tab_count) = each((1, 1), (2, 1), (3, 2), (4, 2))
  var rng = random.new(seed)
  tabs = [open_sample(), open_tab("/")]
  fill_storage(tabs[0], 50)
  var has_room = false

  // For each tab, how it last showed each design that the other hasn't changed since.
  var work = List.filled(2, Map<Text, Text>())
  for _ in 0..40 {
    turn = draw_turn(edit rng, Size(tab_count), acts, grooms)
    Turn { at, act, name } = turn
    tab = tabs[at]
    (before, was_shown) = (saved_lines(tab), line_if_designing(tab))
    if act is :squeeze | :make_room { has_room = act == :make_room }
    play(tab, turn, edit rng)

    (after, shown) = (saved_lines(tab), line_if_designing(tab))
    if act == :reload { work[at] = Map() }
    if act == :remove {
      expect not after.has(name) and not names_listed(tab).has(name)
      _ = work[at].swap_remove(name)
    }

    if act == :begin and (work[at].get(name) else before.get(name)) is some(left) {
      expect shown == left
    }

    if shown is some(line) { work[at][line.cut('-').0] = line }
    for groom in grooms {
      if after.get(groom) == before.get(groom) { continue }
      _ = work[1 - at].swap_remove(groom)
      is_removed = act == :remove and groom == name
      expect is_removed or (after.has(groom) and after.get(groom) == work[at].get(groom))
    }

    expect is_warned(tab) or work[at].all((groom, line) => after.get(groom) == line)
    if has_room and shown is not none and was_shown is not none and shown != was_shown {
      expect not is_warned(tab)
    }
  }
}
