// Plays the page at random, a turn at a time. Each test picks its acts, and makes its own checks.
import random { Rng }
import test_tabs { BrowserTab }
import ./player { enter_name, fill_bare_vines, names_listed, remove }
import ./quota { fill_storage, make_room }

pub type Act =
  | begin  // It types a name, and lets the page choose a hiding place if it asks for one.
  | fill
  | plant
  | undo
  | redo
  | remove
  | cancel_removal
  | reload
  | squeeze  // It leaves the storage with little or no room.
  | make_room

// `at` is the position of the tab that acts. Only beginning and removing use the name.
pub data Turn { at: Size, act: Act, name: Text }

pub type Outcome = done | asked_for_hiding_place | not_possible

// An act that's listed twice is twice as likely.
pub fn draw_turn(edit rng: Rng, tab_count: Size, acts: [Act], names: [Text]) -> Turn {
  Turn {
    at: rng.below(tab_count),
    act: acts[rng.below(acts.size)],
    name: names[rng.below(names.size)],
  }
}

pub fn is_designing(tab: BrowserTab) -> Bool { tab.is_visible("Undo") }

// The tab has to be on the first screen, or planting decoys.
pub fn play(tab: BrowserTab, turn: Turn, edit rng: Rng) -> ignorable Outcome {
  if turn.act is :begin | :remove | :cancel_removal and is_designing(tab) {
    tab.click("Another name")
  }

  if not is_possible(tab, turn) { return :not_possible }
  match turn.act {
    :begin => enter_name(tab, turn.name)
    :fill => fill_bare_vines(tab)
    :plant => tab.press_in("Search the words", "enter")
    :undo => tab.click("Undo")
    :redo => tab.click("Redo")
    :remove => remove(tab, turn.name)
    :cancel_removal => for button in ["Remove {turn.name}", "Cancel"] { tab.click(button) }
    :reload => tab.reload()
    :squeeze => fill_storage(tab, [0, 3, 50, 100, 160][rng.below(5)])
    :make_room => make_room(tab)
  }

  if turn.act != :begin or not tab.is_visible("Choose for me") { return :done }
  tab.click("Choose for me")
  :asked_for_hiding_place
}

fn is_possible(tab: BrowserTab, turn: Turn) -> Bool {
  match turn.act {
    :begin | :reload | :squeeze | :make_room => true
    :remove | :cancel_removal => names_listed(tab).has(turn.name)
    :fill => is_designing(tab) and not tab.is_visible("Send in the groom")
    :plant => is_designing(tab)
    :undo => is_designing(tab) and tab.is_enabled("Undo")
    :redo => is_designing(tab) and tab.is_enabled("Redo")
  }
}
