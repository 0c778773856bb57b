// Fills the bare vines at random.
import random { Rng }
import ./design { Design }
import ./hand
import ./pattern { Vine }
import ./words

// Puts a random word on each bare vine, and never makes another copy of the name.
pub fn fill_bare_vines(edit design: Design, edit rng: Rng) {
  claim design.name == old design.name and design.verdict() == (old design).verdict()
  claim every vine, word in old design.planted { word is none or design.planted[vine] == word }
  claim design.adds_no_dropped_word(old design)

  for vine in 0..hand.vine_count {
    if design.planted[vine] is not none { continue }
    var shuffled = words.offered(hand.length_of(vine)).list()
    rng.shuffle(edit shuffled)
    for word in shuffled {
      if plant_harmlessly(edit design, vine, word) { break }
    }
  }
}

// Plants a word only if that leaves the copies of the name just as they were.
fn plant_harmlessly(edit design: Design, vine: Vine, word: Str) -> Bool {
  claim design.name == old design.name and design.verdict() == (old design).verdict()
  claim every other, kept in old design.planted { other == vine or design.planted[other] == kept }
  claim if result { design.planted[vine] == word } else { identical(design, old design) }

  var changed = design
  if not changed.plant(vine, word) or changed.verdict() != design.verdict() { return false }
  design = changed
  true
}
