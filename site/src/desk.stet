// The designs as this tab shows them: the saved ones, and any changes that haven't been saved yet.
import ./design { Design }
import ./drafts
import ./history

live saved = drafts.reader(on.outside_change: follow_other_tab())

// A name's design, or none for its removal, and the saved one that it's waiting to replace.
data Change { design: Design?, replaces: Design? }

var unsaved = Map<Text, Change>()

// The name that this tab has turned to, for as long as that hasn't been saved.
var turned_to: Text? = none

pub live has_unsaved = not @unsaved.is_empty()
pub live current: Design? = design_for(try (@turned_to else @saved.open?.name))

// The latest design for each name, with the one that's open first.
pub live designs: List<Design> = Set.of(@open_names + @saved.lines_aside.keys() + @unsaved.keys())
  .keys()
  .filter_map(name => design_for(name))

// This tab's open name and the saved one, which differ while there's no room to save the turn.
live open_names: List<Text> = [@turned_to, @saved.open?.name].filter_map(name => name)

pub fn design_for(name: Str) -> Design? {
  if @unsaved.get(name) is some(change) { change.design } else { @saved.design_for(name) }
}

// Makes this the open design. The browser doesn't have it until `save_unsaved` succeeds.
pub fn open_in_tab(design: Design) {
  change_in_tab(design.name, design)
  @turned_to = design.name
}

// This doesn't wait for `save_unsaved`, since it makes room for the other changes.
pub fn remove_and_save(name: Str) {
  change_in_tab(name, none)
  save_change_to(name)
}

pub fn save_unsaved() {
  @saved.read_again()
  for name in @unsaved.keys() { save_change_to(name) }
}

fn change_in_tab(name: Str, take design: Design?) {
  @saved.read_again()
  @unsaved[name] = Change { design, replaces: @saved.design_for(name) }
}

fn save_change_to(name: Str) {
  is_saved = match design_for(name) {
    some(design) if @turned_to == name => drafts.save_as_open(@saved, design)
    some(design) => drafts.save_in_place(@saved, design)
    none => drafts.save_removal(@saved, name)
  }

  if is_saved { _ = @unsaved.swap_remove(name) }
  settle_turn()
}

// What another tab has saved or removed wins over this one's unsaved change to the same design.
fn follow_other_tab() {
  for name, change in copy @unsaved {
    if @saved.design_for(name) != change.replaces { _ = @unsaved.swap_remove(name) }
  }

  settle_turn()

  // Undo would otherwise erase the other tab's work.
  history.clear()
}

// Once the browser has the same name open, this tab goes back to following the browser.
fn settle_turn() {
  if @turned_to == @saved.open?.name { @turned_to = none }
}
