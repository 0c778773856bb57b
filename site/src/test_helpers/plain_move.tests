// A slow, plain answer to whether a move could have kept a word. It shares no search with the page.
import ../design { Design }
import ../hand
import ../pattern { Bead, Vine }
import ../verdict { judge }
import ../words

// Whether any words for the path would let this vine keep its word, along with those that stayed.
pub fn could_have_stayed(before: Design, after: Design, path: [Bead], lost: Vine) -> Bool {
  var wanted = before
  for vine, word in before.planted {
    if vine != lost and after.planted[vine] != word { wanted.clear(vine) }
  }

  can_finish(wanted, path)
}

// Tries every word on each of the path's bare vines, starting with the one that can take fewest.
fn can_finish(design: Design, path: [Bead]) -> Bool {
  if not is_fair_so_far(design, path) { return false }
  bare = path.map(bead => hand.layout.vine_of[bead]).filter(vine => design.planted[vine] is none)
  ways = Set.of(bare).keys().map(vine => ways_to_fill(design, path, vine))
  fewest = ways.min_by(filled => filled.size) else return true
  fewest.any(filled => can_finish(filled, path))
}

fn ways_to_fill(design: Design, path: [Bead], vine: Vine) -> List<Design> {
  at = path.find_where(bead => hand.layout.vine_of[bead] == vine) else panic("it's off the path")
  words.offered(hand.length_of(vine))
    .filter(word => word[path[at] - hand.first_beads[vine]] == design.name[at])
    .map(word => design.with_word(vine, word))
    .filter(filled => filled.planted[vine] is not none and is_fair_so_far(filled, path))
}

// The words agree with the path's letters, and make no second copy with them.
fn is_fair_so_far(design: Design, path: [Bead]) -> Bool {
  var letters = design.letters()
  for i, bead in path {
    has_word = design.planted[hand.layout.vine_of[bead]] is not none
    if has_word and letters[bead] != design.name[i] { return false }
    letters[bead] = design.name[i]
  }

  judge(hand.layout, letters, design.name) is :hidden(_)
}
