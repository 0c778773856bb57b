import random
import test_tabs { BrowserTab, css, open_tab, role, wait }
import ./code
import ./sample
import ./test_helpers/player {
  begin, enter_name, fill_bare_vines, hide_anywhere, name_shown, names_listed, open_phone,
  open_sample, pick_sams_beads, plant, plant_sam, remove, score, see_result, trace_sam, turn_to,
  words_planted,
}
import ./test_helpers/sessions { Act, draw_turn, is_designing, play }

with test_tabs

// Presses Undo and then Redo as far as each goes, and gives the names that were shown.
fn names_in_history(tab: BrowserTab) -> List<Text> {
  var names = [name_shown(tab)].list()
  for button in ["Undo", "Redo"] {
    while tab.is_enabled(button) {
      tab.click(button)
      names.push_unique(name_shown(tab))
    }
  }

  names
}

test "a mistyped name is removed once that's confirmed, and the others are as they were" {
  tab = plant_sam()
  sams = words_planted(tab)
  for name in ["Kabri", "Kabir"] { turn_to(tab, name) }
  kabirs = words_planted(tab)
  tab.click("Another name")
  tab.click("Remove KABRI")
  expect tab.has_text(role(:dialog), "Remove KABRI?") and not tab.has_text(role(:dialog), "best")
  if each(true, false) { tab.click("Cancel") } else { tab.press("escape") }
  expect names_listed(tab) == ["KABIR", "SAM", "KABRI"]

  remove(tab, "KABRI")
  expect names_listed(tab) == ["KABIR", "SAM"]
  tab.click("Carry on with KABIR")
  expect words_planted(tab) == kabirs and names_in_history(tab) == ["KABIR"]
  tab.click("Another name")
  expect names_listed(tab) == ["KABIR", "SAM"]
  tab.reload()
  expect names_listed(tab) == ["KABIR", "SAM"]
  tab.click("Carry on with SAM")
  expect words_planted(tab) == sams
}

test "canceling a removal leaves Undo as it was" {
  tab = plant_sam()
  turn_to(tab, "Omar")
  tab.click("Another name")
  tab.click("Remove SAM")
  tab.click("Cancel")
  tab.click("Carry on with OMAR")
  expect names_in_history(tab) == ["OMAR", "SAM"]
}

test "a removed name starts afresh, with none of its old words" {
  tab = trace_sam()
  fresh = words_planted(tab)
  plant(tab, "Index finger", "garden")
  tab.click("Another name")
  remove(tab, "SAM")
  expect names_listed(tab).is_empty()
  enter_name(tab, "Sam")
  expect tab.is_visible("Choose a hiding place")
  pick_sams_beads(tab)
  expect words_planted(tab) == fresh and tab.is_disabled("Undo")
}

test "the open design can be removed, and its best is kept" {
  tab = open_sample()
  arjuns = words_planted(tab)
  see_result(tab)
  tab.click("Back to the design")
  for name in ["Omar", "Arjun"] { turn_to(tab, name) }
  tab.click("Another name")
  tab.click("Remove ARJUN")
  expect tab.has_text(role(:dialog), "Your best for ARJUN is kept.")
  tab.click("Remove")
  expect names_listed(tab) == ["OMAR"]

  hide_anywhere(tab, "Arjun")
  fill_bare_vines(tab)
  see_result(tab)
  expect (score(tab).to_int() else panic("there's no score")) < 528
  expect tab.has_text(css(".record"), "Your best for ARJUN is 528.")
  tab.click("Bring it back")
  expect words_planted(tab) == arjuns
}

test "a name can be removed with the keyboard, and the focus stays in the list" {
  tab = trace_sam()
  turn_to(tab, "Omar")
  tab.click("Another name")
  tab.press_in("Carry on with SAM", "tab")
  expect tab.is_focused("Remove SAM")
  for key in ["enter", "tab", "enter"] { tab.press(key) }
  expect names_listed(tab) == ["OMAR"] and tab.is_focused(css(".drafts"))
}

test "the longest name can be removed on a phone" {
  tab = open_phone(320, 640)
  tab.visit("/")
  hide_anywhere(tab, "Muralidharan")
  tab.click("Another name")
  expect not tab.overflows_horizontally(css("html, .welcome"))
  tab.tap("Remove MURALIDHARAN")
  expect not tab.overflows_horizontally(role(:dialog))
  wait(1s)
  tab.tap("Remove")
  expect names_listed(tab).is_empty()
}

test "a tab that's planting decoys in a removed design goes to the first screen, and stays there" {
  first = begin("Omar")
  first.click("Choose for me")
  turn_to(first, "Sam")
  second = open_tab("/")
  remove(second, "SAM")
  expect names_listed(first) == ["OMAR"] and names_listed(second) == ["OMAR"]
  second.click("Carry on with OMAR")
  first.press("ctrl+z")
  expect names_listed(first) == ["OMAR"]
  for tab in [first, second] {
    tab.reload()
    expect names_listed(tab) == ["OMAR"]
  }
}

test "another tab's Undo or Redo can't bring back a design that was set aside and removed" {
  first = trace_sam()
  turn_to(first, "Omar")
  (removed, kept) = each(("SAM", "OMAR"), ("OMAR", "SAM"))
  if kept == "SAM" { first.click("Undo") }
  second = open_tab("/")
  remove(second, removed)
  expect names_in_history(first) == [kept] and names_listed(second) == [kept]
}

test "a tab that was moving the name or sending in the groom doesn't bring a removed design back" {
  first = trace_sam()
  fresh = words_planted(first)
  first.click("Fill 16 bare vines at random")
  way_back = each("Cancel", "Back to the design", "a new path")
  if way_back == "Back to the design" { see_result(first) } else { first.click("Move the name") }
  remove(open_tab("/"), "SAM")
  if way_back == "a new path" {
    pick_sams_beads(first)
    expect words_planted(first) == fresh and first.is_disabled("Undo")
  } else {
    first.click(way_back)
    expect first.is_visible("Begin") and names_listed(first).is_empty()
  }
}

test "the name that was asked about is removed, whatever another tab opened meanwhile" {
  first = trace_sam()
  turn_to(first, "Omar")
  (removed, kept) = each(("SAM", "OMAR"), ("OMAR", "SAM"))
  second = open_tab("/")
  second.click("Remove {removed}")
  turn_to(first, "Sam")
  second.click("Remove")
  expect names_listed(second) == [kept]
}

test "a removal spares a design that this tab hasn't yet heard of" {
  tab = trace_sam()
  tab.click("Another name")
  tab.store(:local, "design", "\"{code.encode(sample.arjun.design)}\"", is_heard: false)
  remove(tab, "SAM")
  tab.reload()
  expect names_listed(tab) == ["ARJUN"]
}

const grooms: List<Text> = ["SAM", "OMAR", "RAJ"]

const acts: List<Act> = [
  :begin, :begin, :begin, :plant, :undo, :undo, :redo, :reload, :remove, :cancel_removal,
]

// A session takes several seconds, so a few long ones are drawn.
test "whatever is done in two tabs, just the designs whose removal was confirmed are gone" {
  set_time_limit(120s)
  var rng = random.new(each(1..=4))
  tabs = [open_sample(), open_tab("/")]
  see_result(tabs[0])
  tabs[0].click("Back to the design")
  bests = tabs[0].stored(:local, "records")
  watcher = open_tab("/")
  var left = Map<Text, List<Text>>()
  left["ARJUN"] = words_planted(tabs[0])
  for _ in 0..30 {
    var turn = draw_turn(edit rng, 2, acts, grooms)
    is_asked_to_remove = turn.act is :remove | :cancel_removal
    if is_asked_to_remove { turn.name = rng.choice(left.keys()) else continue }
    tab = tabs[turn.at]
    was_shown = if is_designing(tab) { some(name_shown(tab)) } else { none }
    outcome = play(tab, turn, edit rng)

    if is_asked_to_remove { expect outcome == :done }
    if turn.act == :remove { _ = left.swap_remove(turn.name) }
    if turn.act == :begin {
      expect (outcome == :asked_for_hiding_place) == not left.has(turn.name)
      if not left.has(turn.name) { left[turn.name] = words_planted(tab) }
    }

    if is_designing(tab) {
      now = name_shown(tab)
      is_edit = was_shown == now and turn.act is :plant | :undo | :redo
      if is_edit { left[now] = words_planted(tab) }
      expect left.get(now) == words_planted(tab)
    }

    expect names_listed(watcher).sorted() == left.keys().sorted()
    expect watcher.stored(:local, "records") == bests
  }
}
