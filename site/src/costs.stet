// What each vine cost the groom.
import ./detours { Detour, steps_in, steps_off_round }
import ./hand
import ./pattern { Vine }
import ./puzzle { Puzzle, reads_as_far_without_decoys }
import ./search { beads_read }

// `detours` are those that begin on the vine, in the order that he takes them.
pub data VineCost { vine: Vine, word: Text, cost: Int, detours: List<Detour> }

// One for each vine, from the thumb on.
pub fn by_vine(puzzle: Puzzle) -> List<VineCost> {
  claim result.size == hand.vine_count == 18
  claim every vine, row in result { row.vine == vine and puzzle.design.planted[vine] == row.word }
  claim result.sum(row => row.cost) == puzzle.score()

  (with_decoys, alone) = both_sets_of_detours(puzzle)
  (taken, needed) = (steps_by_vine(with_decoys), steps_by_vine(alone))
  var rows = List<VineCost>()
  for vine, word in puzzle.design.planted {
    invariant rows.sum(row => row.cost) == taken[..vine].sum() - needed[..vine].sum()

    rows.push(VineCost {
      vine,
      word: word else panic("a puzzle has no bare vine"),
      cost: taken[vine] - needed[vine],
      detours: with_decoys.filter(detour => hand.layout.vine_of[detour.start] == vine),
    })
  }

  rows
}

// His detours on the hand as it is, and with the name alone on it.
fn both_sets_of_detours(puzzle: Puzzle) -> (List<Detour>, List<Detour>) {
  claim steps_in(result.0) - steps_in(result.1) == puzzle.score()

  letters = puzzle.design.letters()
  with_decoys = detours_on(letters, puzzle.design.name)
  alone = detours_on(search.without_decoys(letters, puzzle.path), puzzle.design.name)

  // His other steps are those of his round, which are the same on both.
  prove every start in hand.starts {
    beads_read(puzzle.with_decoys(start).steps) == beads_read(puzzle.name_alone(start).steps)
  } by {
    reads_as_far_without_decoys(puzzle, start)
  }

  prove steps_in(with_decoys)
    == hand.starts.sum(start => steps_off_round(puzzle.with_decoys(start).steps))
  prove steps_in(alone) == hand.starts.sum(start => steps_off_round(puzzle.name_alone(start).steps))
  prove steps_in(with_decoys) - steps_in(alone) == hand.starts.sum(start => {
    steps_off_round(puzzle.with_decoys(start).steps)
      - steps_off_round(puzzle.name_alone(start).steps)
  })

  prove steps_in(with_decoys) - steps_in(alone) == hand.starts.sum(
    start => puzzle.with_decoys(start).steps.size - puzzle.name_alone(start).steps.size
  )

  (with_decoys, alone)
}

fn detours_on(letters: [u8], name: [u8]) -> List<Detour> {
  claim every start in hand.starts {
    search.search(hand.layout, letters, name, start.round) returns _
  }

  claim steps_in(result) == hand.starts.sum(
    start => steps_off_round(search.search(hand.layout, letters, name, start.round).steps)
  )

  detours.in_searches(
    hand.starts.map(start => search.search(hand.layout, letters, name, start.round).steps)
  )
}

// A detour's steps all go to the vine where it began.
fn steps_by_vine(all: [Detour]) -> List<Int> {
  claim result.size == hand.vine_count and result.sum() == steps_in(all)

  var steps = List.filled(hand.vine_count, 0)
  for detour in all {
    steps[hand.layout.vine_of[detour.start]] += detour.beads.size
  }

  steps
}

// The costliest comes first, and ties stay in the order of their vines.
pub fn ranked(rows: [VineCost]) -> List<VineCost> {
  claim is_permutation(result, rows)
  claim every i in 1..result.size {
    result[i - 1].cost > result[i].cost
      or (result[i - 1].cost == result[i].cost and result[i - 1].vine <= result[i].vine)
  }

  rows.sorted_by(row => (-row.cost, row.vine))
}

// On a tie, it's the earliest.
pub fn VineCost.longest_detour(self) -> Detour? {
  claim (result is none) == @detours.is_empty()
  claim if result is some(longest) {
    (every other in @detours { other.beads.size <= longest.beads.size })
      and any i, detour in @detours {
        detour == longest and every other in @detours[..i] { other.beads.size < longest.beads.size }
      }
  }

  @detours.min_by(detour => -detour.beads.size)
}

pub fn signed(cost: Int) -> Text {
  sign = if cost > 0 { "+" } else if cost < 0 { "−" } else { "" }
  "{sign}{cost.abs().with_commas()}"
}

expect [1200, 9, 0, -1].map(signed) == ["+1,200", "+9", "0", "−1"]
