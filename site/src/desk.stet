// The designs as this tab shows them: the saved ones, and any changes that there was no room for.
import ./design { Design }
import ./drafts
import ./studio

// A name's design, or none for its removal, and the saved one that it's waiting to replace.
data Change { design: Design?, replaces: Design? }

var unsaved = Map<Text, Change>()

// The name that this tab has turned to, for as long as that hasn't been saved.
var turned_to: Text? = none

pub live has_unsaved = not @unsaved.is_empty()
pub live current: Design? = design_for(@turned_to else drafts.open?.name else "")

// The latest design for each name, with the one that's open first.
pub live designs: List<Design> = Set.of(
  [@turned_to else "", drafts.open?.name else ""] + drafts.names + @unsaved.keys()
)
  .keys()
  .filter_map(name => design_for(name))

pub fn design_for(name: Str) -> Design? {
  if @unsaved.get(name) is some(change) { change.design } else { drafts.design_for(name) }
}

// Makes this the open design, which `save_changes` will then try to save.
pub fn put(design: Design) {
  hold(design.name, design)
  @turned_to = design.name
}

// This is saved at once, since it makes room for the other changes.
pub fn remove(name: Str) {
  hold(name, none)
  save_change(name)
}

pub fn save_changes() {
  drafts.read_again()
  for name in @unsaved.keys() { save_change(name) }
}

// What another tab has saved or removed wins over this one's unsaved change to the same design.
pub fn follow_other_tab() {
  for name, change in copy @unsaved {
    if drafts.design_for(name) != change.replaces { _ = @unsaved.swap_remove(name) }
  }

  follow_saved_name()
  studio.clear_history()
}

fn hold(name: Str, take design: Design?) {
  drafts.read_again()
  @unsaved[name] = Change { design, replaces: drafts.design_for(name) }
}

fn save_change(name: Str) {
  is_saved = match design_for(name) {
    some(design) if @turned_to == name => drafts.keep_open(design)
    some(design) => drafts.keep(design)
    none => drafts.discard(name)
  }

  if is_saved { _ = @unsaved.swap_remove(name) }
  follow_saved_name()
}

fn follow_saved_name() {
  if @turned_to == drafts.open?.name { @turned_to = none }
}
