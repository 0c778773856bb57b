// Designs that are saved, in one tab and in two. Bests are in records.tests, removals are in
// removing.tests, and a browser with no room is in full_storage.tests.
import random
import test_tabs { BrowserTab, css }
import ./test_helpers/designs
import ./test_helpers/player {
  begin, carry_on_with, enter_name, hide_anywhere, name_shown, names_listed, open_sample,
  pick_sams_beads, plant, plant_sam, see_result, turn_to,
}
import ./test_helpers/sessions { Act, Turn, draw_turn, is_designing, play }

with test_tabs

test "a half-finished design is still there after a reload" {
  tab = plant_sam()
  tab.reload()
  tab.click("Carry on with SAM")
  expect tab.is_visible("Thumb: PUMA") and tab.is_visible("Index finger: bare")
  expect tab.is_disabled("Undo")
}

test "the old design survives starting another name and giving up, or undoing it" {
  tab = plant_sam()
  tab.click("Another name")
  enter_name(tab, "Omar")
  tab.click("Cancel")
  expect tab.is_visible("Carry on with SAM")
  hide_anywhere(tab, "Omar")
  expect tab.is_visible("OMAR appears exactly once.")
  tab.click("Undo")
  expect tab.is_visible("SAM appears exactly once.")
}

test "a half-finished design is still there after hiding another name and reloading" {
  tab = plant_sam()
  tab.click("Another name")
  hide_anywhere(tab, "Omar")
  tab.reload()
  enter_name(tab, "Sam")
  expect tab.is_visible("Thumb: PUMA") and tab.is_visible("Left of the ring: ROSES")
}

test "the first screen offers each name's design once, with the open one first" {
  tab = plant_sam()
  for name in ["Omar", "Raj", "Omar"] { turn_to(tab, name) }
  tab.reload()
  expect tab.texts(css(".drafts .link"))
    == ["OMAR", "SAM", "RAJ"].map(name => "Carry on with {name}")
  tab.click("Carry on with SAM")
  expect tab.is_visible("Thumb: PUMA")
}

test "two tabs work on the same design, and neither can undo the other's word" {
  first = plant_sam()
  second = carry_on_with("SAM")
  plant(second, "Index finger", "garden")
  expect first.is_visible("Index finger: GARDEN") and first.is_disabled("Undo")
  plant(first, "Middle finger", "bazaar")
  expect second.is_visible("Index finger: GARDEN") and second.is_visible("Middle finger: BAZAAR")
}

test "moving the name keeps a word that another tab planted meanwhile" {
  first = plant_sam()
  first.click("Move the name")
  second = carry_on_with("SAM")
  plant(second, "Index finger", "garden")
  pick_sams_beads(first)
  expect second.is_visible("Index finger: GARDEN")
}

type Wait = designing | at_home | moving | on_new_name | hunting | seeking

// Leaves a tab on one of its screens, on the way to working on SAM.
fn leave_waiting(wait: Wait) -> BrowserTab {
  if wait == :on_new_name { return begin("Sam") }
  tab = plant_sam()
  tab.click("Fill 16 bare vines at random")
  match wait {
    :moving => tab.click("Move the name")
    :hunting => see_result(tab)
    :at_home | :seeking => tab.click("Another name")
    else => {}
  }

  if wait == :seeking { tab.click("Find it yourself") }
  tab
}

test "whichever screen a tab was left on, it carries on from what another has done since" {
  wait = each(Wait.all)
  first = leave_waiting(wait)
  second = begin("Sam")
  if wait == :on_new_name { pick_sams_beads(second) }
  plant(second, "Index finger", "garden")
  latest = second.texts(css(".bead"))
  if each(true, false) { turn_to(second, "Omar") }

  match wait {
    :moving | :on_new_name => pick_sams_beads(first)
    :hunting => first.click("Back to the design")
    :seeking => first.click("Hide a name of your own")
    else => {}
  }

  if first.is_visible("Begin") { first.click("Carry on with SAM") } else { turn_to(first, "Sam") }
  expect first.texts(css(".bead")) == latest
}

test "a saved design that can't be read is ignored" {
  tab = open_sample()
  tab.store(:local, "design", `"ARJUN-DEAR"`)
  expect tab.is_visible("Begin") and not tab.is_visible("Carry on with ARJUN")
}

test "a design that this tab hasn't yet heard of is set aside, and not overwritten" {
  tab = plant_sam()
  tab.store(:local, "design", "\"{designs.anna}\"", is_heard: false)
  plant(tab, "Index finger", "garden")
  tab.reload()
  expect names_listed(tab) == ["SAM", "ANNA"]
}

test "saved text that can't be read is copied before it's overwritten" {
  tab = plant_sam()
  tab.store(:local, "drafts", "damaged")
  turn_to(tab, "Omar")
  expect tab.stored(:local, "drafts.unread") == "damaged"
}

const grooms: List<Text> = ["Sam", "Omar", "Raj"]
const acts: List<Act> = [:begin, :begin, :begin, :plant, :plant, :undo, :redo, :reload]

// A session takes several seconds, so a few long ones are drawn. Each ends by visiting every name.
test "whatever is done in two tabs, each name's design comes back as it was left" {
  set_time_limit(120s)
  var rng = random.new(each(1..=4))
  session = List.filled_by(20, _ => draw_turn(edit rng, 2, acts, grooms))
    + grooms.map(groom => Turn { at: rng.below(2), act: :begin, name: groom })
  tabs = [plant_sam(), carry_on_with("SAM")]
  var name = "SAM", left = Map<Text, List<Text>>()
  left[name] = tabs[0].texts(css(".bead"))
  for turn in session {
    tab = tabs[turn.at]
    expect is_designing(tab)
    play(tab, turn, edit rng)
    if turn.act == :reload { tab.click("Carry on with {name}") }

    (now, letters) = (name_shown(tab), tab.texts(css(".bead")))
    is_edit = now == name and turn.act is :plant | :undo | :redo
    if not is_edit and left.get(now) is some(before) { expect letters == before }
    name = now
    left[name] = letters
  }
}
