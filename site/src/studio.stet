// The design that the player is working on, and which screen they're looking at.
import random { Rng }
import extra/undo
import widgets/toasts
import ./design { Design }
import ./hiding
import ./name { Name }
import ./pattern { Bead, Vine }
import ./puzzle { Puzzle }

pub type Screen = welcome | demo | tracing | designing | hunting(Puzzle)

pub var screen = Screen.welcome
pub var current: Design? = none
var history = undo.History<Design?>.new()

pub fn show(screen_to_show: Screen) { @screen = screen_to_show }

// Returns false if the built-in words can't hide this name.
pub fn begin(name: Name) -> Bool {
  if @current?.name == name {
    @screen = :designing
    return true
  }

  var rng = new_rng()
  if hiding.random_route(name, edit rng) is none { return false }
  replace_design(Design(name))
  @screen = :tracing
  true
}

pub fn hide_along(route: [Bead]) {
  design = @current else return
  if hiding.hide_along(design, route) is some(moved) {
    replace_design(moved)
    @screen = :designing
  } else {
    toasts.show("No words were found for that path. Try another.", kind: :warning)
  }
}

pub fn hide_anywhere() {
  var rng = new_rng()
  hide_along(hiding.random_route(@current?.name else return, edit rng) else return)
}

pub fn plant(vine: Vine, word: Str) {
  var design = copy (@current else return)
  if design.plant(vine, word) { replace_design(design) }
}

pub fn clear(vine: Vine) {
  var design = copy (@current else return)
  design.clear(vine)
  replace_design(design)
}

pub fn fill_bare_vines() {
  var design = copy (@current else return)
  var rng = new_rng()
  hiding.fill_bare_vines(edit design, edit rng)
  replace_design(design)
}

// This is none until the design keeps all the rules.
pub live ready: Puzzle? = if @current is some(design) { puzzle.from_design(design) } else { none }

pub fn send_in_groom() { @screen = :hunting(@ready else return) }

pub live can_undo = @history.can_undo()
pub live can_redo = @history.can_redo()

pub fn undo_change() { @history.undo(edit @current) }
pub fn redo_change() { @history.redo(edit @current) }

fn replace_design(design: Design) {
  if @current == design { return }
  if @current is not none { @history.record(@current) }
  @current = design
}

fn new_rng() -> Rng { random.new(Random.below(1_000_000_000)) }
