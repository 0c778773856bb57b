// What each vine cost the groom.
import ./detours { Detour }
import ./hand
import ./pattern { Vine }
import ./puzzle { Puzzle }
import ./search

// `detours` are those that begin on the vine, in the order that he takes them.
pub data VineCost { vine: Vine, word: Text, cost: Int, detours: List<Detour> }

// One for each vine, from the thumb on.
pub fn by_vine(puzzle: Puzzle) -> List<VineCost> {
  letters = puzzle.design.letters()
  with_decoys = detours_on(letters, puzzle.design.name)
  alone = detours_on(search.without_decoys(letters, puzzle.path), puzzle.design.name)
  List.filled_by(hand.vine_count, vine => VineCost {
    vine,
    word: puzzle.design.planted[vine] else panic("a puzzle has no bare vine"),
    cost: steps_from(vine, with_decoys) - steps_from(vine, alone),
    detours: with_decoys.filter(detour => hand.layout.vine_of[detour.start] == vine),
  })
}

// The costliest comes first, and ties stay in the order of their vines.
pub fn ranked(rows: [VineCost]) -> List<VineCost> { rows.sorted_by(row => (-row.cost, row.vine)) }

// On a tie, it's the earliest.
pub fn VineCost.longest_detour(self) -> Detour? { @detours.min_by(detour => -detour.beads.size) }

fn detours_on(letters: [u8], name: [u8]) -> List<Detour> {
  detours.in_searches(
    hand.starts.map(start => search.search(hand.layout, letters, name, start.round).steps)
  )
}

fn steps_from(vine: Vine, all: [Detour]) -> Int {
  all.sum(detour => if hand.layout.vine_of[detour.start] == vine { detour.beads.size } else { 0 })
}

pub fn signed(cost: Int) -> Text {
  sign = if cost > 0 { "+" } else if cost < 0 { "−" } else { "" }
  "{sign}{cost.abs().with_commas()}"
}

expect [1200, 9, 0, -1].map(signed) == ["+1,200", "+9", "0", "−1"]
