// A design that's ready for the groom. The page can't score anything else.
import ./design { Design }
import ./hand
import ./search { Attempt }
import ./trails { Trail }
import ./verdict { is_only_copy }

pub type Puzzle { pub readonly design: Design, pub readonly path: Trail }
  claim every word in @design.planted { word is not none }
  claim is_only_copy(hand.layout, @design.letters(), @design.name, @path)
  claim any bead in @path { hand.layout.vine_of[bead] != hand.layout.vine_of[@path[0]] }

pub fn from_design(design: Design) -> Puzzle? {
  claim (result is not none) == (design.bare_count() == 0 and design.verdict() is :hidden(_))
  claim if result is some(puzzle) { puzzle.design == design }

  :hidden(path) = design.verdict() else return none
  if design.bare_count() > 0 { return none }
  Puzzle { design, path }
}

// The groom's search from each of `hand.starts`.
pub fn Puzzle.attempts(self) -> List<Attempt> {
  rounds = hand.starts.map(start => start.round)
  search.attempts(hand.layout, @design.letters(), @design.name, @path, rounds)
}

pub fn Puzzle.score(self) -> Int { search.score(@attempts()) }
