// Links that carry a finished design.
import router
import ./code
import ./puzzle { Puzzle }

pub fn link_to(finished: Puzzle) -> Text {
  page = Window.address().cut('#').0.cut('?').0
  "{page}?henna={code.encode(finished.design)}"
}

// The design in the page's address, if there's one that keeps all the rules.
pub fn received() -> Puzzle? {
  puzzle.from_design(try code.decode(try router.query("henna")))
}

pub fn is_link_broken() -> Bool { router.query("henna") is not none and received() is none }

// Takes the design out of the address, so that a reload doesn't bring it back.
pub fn forget_link() {
  if router.query("henna") is not none { router.replace("?") }
}
