// A name, and the words that the player has put on the hand's vines so far.
import ./hand
import ./name { Name }
import ./pattern { Bead, Vine }
import ./trails { Trail, blank, spells }
import ./verdict { Verdict, judge }
import ./words

pub type Design { pub readonly name: Name, pub readonly planted: List<Text?> }
  claim @planted.size == hand.vine_count
  claim every vine, word in @planted {
    if word is some(text) { fits(text, vine) }
  }
  // No word is used twice.
  claim every later in 0..@planted.size {
    every earlier in 0..later {
      @planted[later] is none or @planted[earlier] != @planted[later]
    }
  }

pub fn Design.new(name: Name) -> Design {
  Design { name, planted: List.filled(hand.vine_count, none) }
}

pub fn fits(word: Str, vine: Vine) -> Bool {
  word.size == hand.length_of(vine) and words.is_built_in(word)
}

// Returns false, and changes nothing, if the word doesn't fit or is on another vine.
pub fn Design.plant(edit self, vine: Vine, word: Str) -> Bool {
  require vine < hand.vine_count
  claim result == (fits(word, vine) and not (old self).uses_elsewhere(word, vine))
  claim if result { @planted[vine] == word } else { identical(self, old self) }
  claim every other, kept in old @planted { other == vine or @planted[other] == kept }
  claim @name == old @name

  if not fits(word, vine) or @uses_elsewhere(word, vine) { return false }
  @planted[vine] = word
  true
}

// The design as it would be if the player picked this word.
pub fn Design.with_word(take self, vine: Vine, word: Str) -> Design {
  _ = @plant(vine, word)
  self
}

pub fn Design.uses_elsewhere(self, word: Str, vine: Vine) -> Bool {
  claim result == any other, planted in @planted { other != vine and planted == word }

  for other, planted in @planted {
    if other != vine and planted == word { return true }
  }

  false
}

pub fn Design.clear(edit self, vine: Vine) {
  claim @planted[vine] is none and @name == old @name
  claim every other, kept in old @planted { other == vine or @planted[other] == kept }

  @planted[vine] = none
}

pub fn Design.bare_count(self) -> Int { @planted.count(word => word is none) }

// The first bare vine from `first` on, going round to the start if need be.
pub fn Design.next_bare_vine(self, first: Vine) -> Vine? {
  for offset in 0..hand.vine_count {
    vine = (first + offset) % hand.vine_count
    if @planted[vine] is none { return vine }
  }

  none
}

// The vine's beads spell its word from end to end, or are all blank if it has none.
pub spec fn shows(letters: [u8], vine: Vine, word: Text?) -> Bool {
  beads = hand.layout.beads_of(vine)
  match word {
    some(text) => text.size == beads.size
      and every position, bead in beads { letters.get(bead) == text[position] }
    none => every bead in beads { letters.get(bead) == blank }
  }
}

// The letter on each bead.
pub fn Design.letters(self) -> List<u8> {
  claim result.size == hand.layout.bead_count()
  claim every vine, word in @planted { shows(result, vine, word) }

  var letters = List<u8>()
  for vine, word in @planted {
    invariant letters.size == hand.first_beads[vine]
    invariant every done in 0..vine { shows(letters, done, @planted[done]) }

    proof hand.vine_is_one_run(vine)
    match word {
      some(text) => letters.extend(text)
      none => letters.grow_by(hand.length_of(vine), blank)
    }
  }

  letters
}

// The trail is a copy of the name.
pub spec fn Design.has_copy(self, trail: [Bead]) -> Bool {
  spells(hand.layout, @letters(), trail, @name)
}

// A bead shows one of the name's letters just when its vine has a word with that letter there.
pub proof fn letter_is_from_word(design: Design, bead: Bead, at: Size) {
  require bead < hand.layout.bead_count() and at < design.name.size

  spec vine = hand.layout.vine_of[bead]
  spec position = bead - hand.first_beads[vine]
  claim vine < hand.vine_count and 0 <= position < hand.length_of(vine)
  claim (design.letters()[bead] == design.name[at])
    == (design.planted[vine] is some(word) and word[position] == design.name[at])

  hand.vine_is_one_run(vine)
}

pub spec fn Design.has_false_start(self, trail: [Bead]) -> Bool {
  trails.is_false_start(hand.layout, @letters(), @name, trail)
}

// They're in the order of their vines.
pub fn Design.dropped_words(self) -> List<Text> {
  @planted.filter_map(word => word).filter(word => words.dropped.has(word))
}

pub spec fn Design.has_dropped_word(self, vine: Vine) -> Bool {
  @planted[vine] is some(word) and words.dropped.has(word)
}

pub spec fn Design.has_no_dropped_word(self) -> Bool {
  every vine in 0..hand.vine_count { not @has_dropped_word(vine) }
}

// Any dropped word that's here was already on that vine, as it may be in an old save.
pub spec fn Design.adds_no_dropped_word(self, earlier: Design) -> Bool {
  every vine in 0..hand.vine_count {
    if @has_dropped_word(vine) { @planted[vine] == earlier.planted[vine] }
  }
}

// Each word of the earlier design that the other has kept on its vine is here too.
pub spec fn Design.keeps_words_of(self, other: Design, earlier: Design) -> Bool {
  every vine, word in earlier.planted {
    if word is not none and other.planted[vine] == word { @planted[vine] == word }
  }
}

pub fn Design.verdict(self) -> Verdict { judge(hand.layout, @letters(), @name) }

// Whether the only copy begins on the path's first bead, and follows it.
pub fn Design.is_hidden_along(self, path: [Bead]) -> Bool {
  claim result == (@verdict() is :hidden(_) and @has_copy(path))

  :hidden(only) = @verdict() else return false
  only == path or (only == path.reversed() and @name.bytes == @name.bytes.reversed())
}

pub fn Design.false_starts(self) -> List<Trail> {
  trails.false_starts(hand.layout, @letters(), @name)
}
