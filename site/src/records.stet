// The player's best design for each name. Only the designs are saved, and their scores are worked
// out again, so a score can never disagree with its design.
import json { Json }
import storage
import ./code
import ./puzzle { Puzzle }

data Records { best_by_name: Map<Text, Text> = Map() }
Records is Json

live saved = storage.slot("records", Records {}, shows_notice: false)
pub live has_unsaved = @saved.has_failed

pub fn best_for(name: Str) -> Puzzle? { read_best(@saved.value, name) }

// Keeps a design if it beats the best so far.
pub fn enter(entry: Puzzle) {
  @saved.change(it => {
    if read_best(it, entry.design.name) is some(best) and best.score() >= entry.score() { return }
    it.best_by_name[entry.design.name] = code.encode(entry.design)
  })
}

pub fn save_again() {
  if @has_unsaved {
    @saved.change(_ => {})
  }
}

fn read_best(records: Records, name: Str) -> Puzzle? {
  puzzle.from_design(try code.decode(try records.best_by_name.get(name)))
}
