// Hides the name along the path that was picked, or moves it there from another.
//
// Two searches find the words. path_words' quick pick ignores the player's words, and is the one
// that made the path's beads glow. fitting's full search then works round the player's words.
import ./design { Design, fits }
import ./fitting { Options, Words, all_fit, has_one_of, solves }
import ./hand
import ./path_words { has_pins, is_needed, meets }
import ./pattern { Bead, Vine }
import ./words

// This is one way that the move could have gone, with any words that the page is allowed to pick.
spec fn is_fair_move(moved: Design, design: Design, path: [Bead]) -> Bool {
  moved.name == design.name and moved.is_hidden_along(path) and moved.adds_no_dropped_word(design)
}

// Hides the name along a path, and keeps each of the design's words that can stay.
pub fn hide_along(design: Design, path: [Bead]) -> Design? {
  // There's just one copy, and its letters are on the beads in the order that they were picked.
  claim if result is some(moved) {
    moved.name == design.name and moved.verdict() is :hidden(_) and moved.has_copy(path)
  }

  // No other choice of words keeps all those that stayed, and one more.
  claim if result is some(moved) {
    every other: Design {
      if is_fair_move(other, design, path) and other.keeps_words_of(moved, design) {
        moved.keeps_words_of(other, design)
      }
    }
  }

  claim if result is some(moved) { moved.adds_no_dropped_word(design) }
  claim if design.verdict() is :hidden(_) and design.has_copy(path) { result == design }

  if design.is_hidden_along(path) { return design }

  // The full search has no limit, so it's only given a path that's known to work on a bare hand.
  // It tries these words first, so that paths don't all get the first words in the alphabet.
  quick = try path_words.quick_pick(design.name, path)
  fitting.fit_keeping(design, path, options_for(design, path, quick))
}

// The words that each of the path's vines could have. The player's own may be a dropped one.
fn options_for(design: Design, path: [Bead], quick: Design) -> Options {
  proved require quick.has_no_dropped_word()
  claim all_fit(result)
  claim every vine, allowed in result {
    if allowed is some(listed) {
      every word in listed { not words.dropped.has(word) or design.planted[vine] == word }
    }
  }

  claim every moved: Design {
    if is_fair_move(moved, design, path) { solves(moved, design.name, path, result) }
  }

  List.filled_by(hand.vine_count, vine => options_on(design, path, quick, vine))
}

fn options_on(design: Design, path: [Bead], quick: Design, vine: Vine) -> Words? {
  proved require quick.has_no_dropped_word() and vine < hand.vine_count
  claim if result is some(listed) {
    every word in listed {
      fits(word, vine) and (not words.dropped.has(word) or design.planted[vine] == word)
    }
  }

  claim if result is some(listed) {
    every moved: Design {
      if is_fair_move(moved, design, path) { has_one_of(moved, vine, listed) }
    }
  }

  pins = path_words.pins_on(design.name, path, vine)
  if pins.is_empty() { return none }
  prove every moved: Design {
    if is_fair_move(moved, design, path) {
      is_needed(pins[0], design.name, path, vine)
        and moved.planted[vine] is some(word)
        and has_pins(word, pins)
    }
  }

  // The quick pick's word is the favorite, and the player's own comes next.
  var listed = path_words.all_for(design.name, path, vine)
  if design.planted[vine] is some(own) and meets(own, pins) { listed.insert(0, own) }
  listed.insert(0, quick.planted[vine] else panic("the quick pick left the path bare"))
  listed
}
