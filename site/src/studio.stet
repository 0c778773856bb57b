// Which screen the player is looking at, and what each of their actions does.
import random { Rng }
import widgets/toasts
import ./design { Design }
import ./desk
import ./filling
import ./glowing
import ./hiding
import ./history
import ./last_time
import ./name { Name }
import ./pattern { Bead, Vine }
import ./puzzle { Puzzle }
import ./records
import ./saving
import ./sharing

pub type Screen =
  | welcome
  // This holds no design, since another tab may change it before the path is finished.
  | tracing(Name)
  // If there's a vine, it's the one that starts out selected.
  | designing(Vine?)
  | hunting(Puzzle)
  // These two are for a design that isn't the player's, which is the sample or a friend's.
  | seeking(Puzzle)
  | watching(Puzzle)

pub var screen: Screen = if sharing.received() is some(sent) { :seeking(sent) } else { :welcome }

pub live current: Design? = desk.current

// This is none until the design keeps all the rules.
pub live ready: Puzzle? = if @current is some(design) { puzzle.from_design(design) } else { none }

// The first screen warns of a broken link for as long as that's in the address.
task forget_broken_link {
  run while @screen is not :welcome

  if sharing.is_link_broken() { sharing.forget_link() }
}

// Another tab may remove the open design, and this one shouldn't then follow it to the next.
task leave_removed_design {
  run while @screen is :designing(_) and @current is none

  @screen = :welcome
}

pub fn show(next: Screen) { @screen = next }

pub fn go_home() {
  sharing.forget_link()
  @screen = :welcome
}

// Returns false if the built-in words can't hide this name.
pub fn begin(name: Name) -> Bool {
  if desk.design_for(name) is some(design) {
    open(design)
    return true
  }

  var rng = new_rng()
  if glowing.random_path(name, edit rng) is none { return false }
  @screen = :tracing(name)
  true
}

pub fn hide_along(name: Name, path: [Bead]) {
  if hiding.hide_along(desk.design_for(name) else Design(name), path) is some(moved) {
    open(moved)
  } else {
    toasts.show("No words were found for that path. Try another.", kind: :warning)
  }
}

pub fn hide_anywhere(name: Name) {
  var rng = new_rng()
  hide_along(name, glowing.random_path(name, edit rng) else [])
}

pub fn stop_tracing(name: Name) {
  @screen = if @current?.name == name { :designing(none) } else { :welcome }
}

pub fn open(design: Design) {
  // If this takes the place of a design that was set aside, Undo has to lead back to that one.
  if desk.design_for(design.name) is some(latest) { replace_design(latest) }
  replace_design(design)
  @screen = :designing(none)
}

pub fn remove_design(name: Name) {
  desk.remove_and_save(name)
  last_time.forget(name)
  records.save_one_more_removal(name)
  saving.save_all()
  history.clear()
}

pub fn plant(vine: Vine, word: Str) {
  var design = copy (@current else return)
  if design.plant(vine, word) { replace_design(design) }
}

pub fn clear(vine: Vine) {
  var design = copy (@current else return)
  design.clear(vine)
  replace_design(design)
}

pub fn fill_bare_vines() {
  var design = copy (@current else return)
  var rng = new_rng()
  filling.fill_bare_vines(edit design, edit rng)
  replace_design(design)
}

pub fn send_in_groom() {
  finished = copy (@ready else return)
  saving.save_all()
  records.save_if_best(finished)
  last_time.remember(finished)
  @screen = :hunting(finished)
}

pub fn undo_change() {
  if @current is some(design) and history.undo(design) is some(earlier) { open_and_save(earlier) }
}

pub fn redo_change() {
  if @current is some(design) and history.redo(design) is some(later) { open_and_save(later) }
}

fn replace_design(design: Design) {
  if @current == design { return }
  if @current is some(outgoing) { history.record(outgoing) }
  open_and_save(design)
}

fn open_and_save(design: Design) {
  desk.open_in_tab(design)
  saving.save_all()
}

fn new_rng() -> Rng { random.new(Random.below(1_000_000_000)) }
