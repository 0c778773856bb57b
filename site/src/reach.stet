// How soon the groom's rounds bring him to each part of the hand.
import ./design { Design }
import ./hand
import ./pattern { Bead, Vine }
import ./search

// For each vine, the number of searches in which he reads any of its beads on his round. It's none
// unless the name is hidden.
pub fn searches_reaching(design: Design) -> List<Int>? {
  if design.verdict() is not :hidden(_) { return none }
  letters = design.letters()
  searches = hand.starts.map(start => search.search(hand.layout, letters, design.name, start.round))
  List.filled_by(hand.vine_count, vine => searches.count(one => reaches(one, vine)))
}

fn reaches(one: search.Search, vine: Vine) -> Bool {
  one.steps.any(step => step.move == :scan and hand.layout.vine_of[step.bead] == vine)
}

// The beads that come before this one on each of his rounds, added up.
pub fn beads_before(bead: Bead) -> Int {
  hand.starts.sum(start => start.round.find(bead) else panic("each round has every bead"))
}
