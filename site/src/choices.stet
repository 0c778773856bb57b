// The words that the player could put on a vine, and what each would do to the design.
import ./design { Design, fits, shows }
import ./hand
import ./pattern { Vine }
import ./trails
import ./verdict { judge }
import ./words

pub data Choice {
  key word: Text,
  // How many times the name would appear, and whether it would be properly hidden.
  copies: Size,
  is_hidden: Bool,
  // The length of each false start that would pass through this vine, with the longest first.
  false_starts: List<Int>,
  // Those lengths added up.
  decoy_letters: Size,
}

spec fn can_plant(design: Design, vine: Vine, word: Str) -> Bool {
  fits(word, vine) and not design.uses_elsewhere(word, vine)
}

spec fn can_offer(design: Design, vine: Vine, word: Str) -> Bool {
  can_plant(design, vine, word) and not words.dropped.has(word)
}

// The choice says what the player will be told about `planted`, once its word is on the vine.
spec fn describes(choice: Choice, vine: Vine, planted: Design) -> Bool {
  choice.copies == planted.verdict().copies().size
    and choice.is_hidden == (planted.verdict() is :hidden(_))
    and choice.false_starts
      == planted.false_starts()
        .filter(trail => trail.any(bead => hand.layout.vine_of.get(bead) == vine))
        .map(trail => trail.size)
    and choice.decoy_letters == choice.false_starts.sum()
}

spec fn may_come_above(choice: Choice, other: Choice) -> Bool {
  if other.is_hidden {
    choice.is_hidden and choice.decoy_letters >= other.decoy_letters
  }
}

// Words that leave the name hidden come first, and then those with the most decoy letters. That's
// only a rough guide to the score, which also depends on where the groom comes from.
pub fn ranked(design: Design, vine: Vine) -> List<Choice> {
  require vine < hand.vine_count

  // It lists just the words that can be planted and aren't dropped, and tells the truth about each.
  claim every choice in result { can_offer(design, vine, choice.word) }
  claim every word: Text {
    if can_offer(design, vine, word) {
      any choice in result { choice.word == word }
    }
  }

  claim every choice in result { describes(choice, vine, design.with_word(vine, choice.word)) }

  // No word comes above one that hides the name, unless it does too, with as many decoy letters.
  claim every later in 0..result.size {
    every earlier in 0..later { may_come_above(result[earlier], result[later]) }
  }

  proof hand.vine_is_one_run(vine)
  beads = hand.layout.beads_of(vine)
  var letters = design.letters(), choices = List<Choice>()
  for done, word in words.offered(beads.size) {
    // Each word is written over the last one, so the other vines keep the design's letters.
    invariant agree_off(vine, letters, design.letters())
    invariant every other in words.offered(beads.size)[..done] {
      design.uses_elsewhere(other, vine) or any choice in choices { choice.word == other }
    }

    if design.uses_elsewhere(word, vine) { continue }
    for position, bead in beads { letters[bead] = word[position] }

    proof only_its_vine_changes(design, vine, word, letters)
    choices.push(weigh(word, vine, letters, design.name))
  }

  choices.sorted_by(choice => (not choice.is_hidden, choice.copies, -choice.decoy_letters))
}

fn weigh(word: Str, vine: Vine, letters: [u8], name: [u8]) -> Choice {
  claim result.word == word
  claim if result.is_hidden { result.copies == 1 }
  claim every planted: Design {
    if planted.letters() == letters and planted.name == name { describes(result, vine, planted) }
  }

  outcome = judge(hand.layout, letters, name)
  false_starts = trails.false_starts(hand.layout, letters, name)
    .filter(trail => trail.any(bead => hand.layout.vine_of[bead] == vine))
    .map(trail => trail.size)
  Choice {
    word,
    copies: outcome.copies().size,
    is_hidden: outcome is :hidden(_),
    false_starts,
    decoy_letters: Size(false_starts.sum()),
  }
}

// Two sets of letters for the hand are the same on every vine but this one.
spec fn agree_off(vine: Vine, letters: [u8], others: [u8]) -> Bool {
  letters.size == others.size == hand.layout.bead_count() and every bead, letter in letters {
    hand.layout.vine_of[bead] == vine or letter == others[bead]
  }
}

// Writing a word over its vine's beads gives the same letters as planting it, and is much quicker.
proof fn only_its_vine_changes(design: Design, vine: Vine, word: Str, letters: [u8]) {
  require vine < hand.vine_count and can_plant(design, vine, word)
  require shows(letters, vine, word) and agree_off(vine, letters, design.letters())
  claim letters == design.with_word(vine, word).letters()

  spec planted = design.with_word(vine, word)
  prove every bead, letter in letters { letter == planted.letters()[bead] } by {
    spec owner = hand.layout.vine_of[bead]
    hand.vine_is_one_run(owner)
    prove hand.layout.beads_of(owner)[bead - hand.first_beads[owner]] == bead
  }
}
