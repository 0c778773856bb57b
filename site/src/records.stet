// What's saved for a name apart from its design, and outlasts that design's removal.
import json { Json }
import storage
import ./code
import ./puzzle { Puzzle }

// The player's best design for each name. Only the designs are saved, and their scores are worked
// out again, so a score can never disagree with its design.
data Records { best_by_name: Map<Text, Text> = Map() }
Records is Json

// How often each name's design has been removed. A tab may sleep while a design is removed and
// hidden afresh, so it can't just watch for the design to go. It finds out from this count.
data Removals { count_by_name: Map<Text, Int> = Map() }
Removals is Json

live bests = storage.slot("records", Records {}, shows_notice: false)
live removals = storage.slot("removals", Removals {}, shows_notice: false)

pub live has_unsaved = @bests.has_failed or @removals.has_failed

pub fn best_for(name: Str) -> Puzzle? { read_best(@bests.value, name) }

pub fn removals_of(name: Str) -> Int { @removals.value.count_by_name.get(name) else 0 }

pub fn save_if_best(entry: Puzzle) {
  @bests.change(it => {
    if read_best(it, entry.design.name) is some(best) and best.score() >= entry.score() { return }
    it.best_by_name[entry.design.name] = code.encode(entry.design)
  })
}

pub fn save_one_more_removal(name: Str) {
  // A name with no best was never searched for, so there's no need to keep any trace of it.
  if best_for(name) is none { return }
  @removals.change(it => it.count_by_name.get_or_insert(name, 0) += 1)
}

pub fn save_unsaved() {
  save_again(@bests)
  save_again(@removals)
}

// A slot holds on to a value that the browser refused, and saves it along with its next change. So
// a change that does nothing makes it try again. `set` would overwrite another tab's newer value.
fn save_again<T: Json + Copy + Owned>(slot: storage.slot<T>) {
  if slot.has_failed {
    slot.change(_ => {})
  }
}

fn read_best(records: Records, name: Str) -> Puzzle? {
  puzzle.from_design(try code.decode(try records.best_by_name.get(name)))
}
