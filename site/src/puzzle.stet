// A design that's ready for the groom. The page can't score anything else.
import ./design { Design }
import ./hand { Start }
import ./search { Attempt, Search, beads_read }
import ./trails { Trail, spells }
import ./verdict { is_only_copy, is_same_path }

pub type Puzzle { pub readonly design: Design, pub readonly path: Trail }
  claim every word in @design.planted { word is not none }
  claim is_only_copy(hand.layout, @design.letters(), @design.name, @path)
  claim any bead in @path { hand.layout.vine_of[bead] != hand.layout.vine_of[@path[0]] }

pub fn from_design(design: Design) -> Puzzle? {
  claim (result is not none) == (design.bare_count() == 0 and design.verdict() is :hidden(_))
  claim if result is some(puzzle) { puzzle.design == design }

  :hidden(path) = design.verdict() else return none
  if design.bare_count() > 0 { return none }
  Puzzle { design, path }
}

// A search of the hand by a groom who knows nothing yet, as it is and with the name alone on it.
pub spec fn Puzzle.with_decoys(self, start: Start) -> Search {
  search.search(hand.layout, @design.letters(), @design.name, start.round)
}

pub spec fn Puzzle.name_alone(self, start: Start) -> Search {
  alone = search.without_decoys(@design.letters(), @path)
  search.search(hand.layout, alone, @design.name, start.round)
}

// The groom's search from each of `hand.starts`.
pub fn Puzzle.attempts(self) -> List<Attempt> {
  claim terminates
  claim never panics
  claim result.size == hand.starts.size == 6
  claim every i, attempt in result {
    attempt.steps == @with_decoys(hand.starts[i]).steps
      and attempt.par == @name_alone(hand.starts[i]).steps.size
  }

  // He never gives up, and never ends anywhere but on the name.
  claim every attempt in result {
    attempt.steps.last() is some(step) and is_same_path(step.trail, @path)
  }

  // Nor is he compared with a search that gave up.
  claim every start in hand.starts {
    @name_alone(start).found is some(found) and is_same_path(found, @path)
  }

  // Wherever the name begins, it's on each of his rounds.
  proof hand.rounds_are_fair()
  prove every start in hand.starts { start.round.has(@path[0]) }

  // Taking the decoys away leaves the name, and can't make another copy of it.
  spec letters = @design.letters()
  spec alone = search.without_decoys(letters, @path)
  prove spells(hand.layout, alone, @path, @design.name)
  prove is_only_copy(hand.layout, alone, @design.name, @path)

  rounds = hand.starts.map(start => start.round)
  search.attempts(hand.layout, @design.letters(), @design.name, @path, rounds)
}

// The steps that the decoys cost him, over all of his starts.
pub fn Puzzle.score(self) -> Int {
  claim terminates
  claim never panics
  claim result
    == hand.starts.sum(start => @with_decoys(start).steps.size - @name_alone(start).steps.size)

  search.score(@attempts())
}

// Decoys never change how far along his round he gets, so all that they cost him is in detours.
pub proof fn reads_as_far_without_decoys(puzzle: Puzzle, start: Start) {
  spec letters = puzzle.design.letters()
  spec alone = search.without_decoys(letters, puzzle.path)

  require hand.starts.has(start)
  require search.search(hand.layout, letters, puzzle.design.name, start.round) returns _
  require search.search(hand.layout, alone, puzzle.design.name, start.round) returns _

  claim beads_read(puzzle.with_decoys(start).steps) == beads_read(puzzle.name_alone(start).steps)

  hand.rounds_are_fair()
  hand.rounds_have_no_repeats()

  // What he finds on either hand is a copy on the other, so neither search can get past it.
  prove puzzle.with_decoys(start).found is some(found)
    and spells(hand.layout, alone, found, puzzle.design.name)
  prove puzzle.name_alone(start).found is some(found)
    and spells(hand.layout, letters, found, puzzle.design.name)
}
