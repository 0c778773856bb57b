// The words that the player could put on a vine, and what each would do to the design.
import ./design { Design }
import ./hand
import ./pattern { Vine }
import ./trails
import ./verdict { judge }
import ./words

pub data Choice {
  key word: Text,
  // How many times the name would appear, and whether it would be properly hidden.
  copies: Size,
  is_hidden: Bool,
  // The length of each false start that would pass through this vine, with the longest first.
  false_starts: List<Int>,
}

// Words that leave the name hidden come first, and then those with the most decoy letters. That's
// only a rough guide to the score, which also depends on where the groom comes from.
pub fn ranked(design: Design, vine: Vine) -> List<Choice> {
  beads = hand.layout.beads_of(vine)
  var letters = design.letters(), choices = List<Choice>()
  for word in words.by_length[beads.size] {
    if design.uses_elsewhere(word, vine) { continue }
    for position, bead in beads { letters[bead] = word[position] }
    choices.push(weigh(word, vine, letters, design.name))
  }

  choices.sorted_by(choice => (not choice.is_hidden, choice.copies, -choice.false_starts.sum()))
}

fn weigh(word: Str, vine: Vine, letters: [u8], name: [u8]) -> Choice {
  outcome = judge(hand.layout, letters, name)
  false_starts = trails.false_starts(hand.layout, letters, name)
    .filter(trail => trail.any(bead => hand.layout.vine_of[bead] == vine))
    .map(trail => trail.size)
  Choice { word, copies: outcome.copies().size, is_hidden: outcome is :hidden(_), false_starts }
}
