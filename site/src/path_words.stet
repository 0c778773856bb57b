// The words that would put a name's letters on a path, with nothing else on the hand.
import random
import ./design { Design }
import ./hand
import ./name { Name }
import ./pattern { Bead, Vine }
import ./trails { blank }
import ./verdict { crosses_vines, judge }
import ./words

// Words that fit a path may spell the name a second time, so several sets are tried.
const max_word_sets = 12

// Hides the name with words on just the path's vines, or gives up after a few draws. The same path
// always gets the same words.
pub fn quick_pick(name: Name, path: [Bead]) -> Design? {
  claim if result is some(design) { design.name == name and design.is_hidden_along(path) }
  claim if result is some(design) { design.has_no_dropped_word() }

  if not crosses_vines(hand.layout, path) { return none }

  // If the path's own letters spell the name twice, as ANANTH's may, no words can help.
  var alone = List.filled(hand.layout.bead_count(), blank)
  for i, bead in path { alone[bead] = name[i] }
  if judge(hand.layout, alone, name) is :repeated(_) { return none }

  vines = Set.of(path.map(bead => hand.layout.vine_of[bead]))
  by_vine = Map.of(vines.keys(), vine => (vine, all_for(name, path, vine)))
  var rng = random.new(path.sum())
  for _ in 0..max_word_sets {
    var design = Design(name)
    for vine, candidates in by_vine { _ = design.plant(vine, try rng.choice(candidates)) }

    if design.is_hidden_along(path) { return design }
  }

  none
}

// A letter that a vine's word needs to have.
pub data Pin { position: Size, letter: u8 }

// However the name is hidden along the path, this vine has a word with the pin's letter.
pub spec fn is_needed(pin: Pin, name: Name, path: [Bead], vine: Vine) -> Bool {
  every hidden: Design {
    if hidden.name == name and hidden.has_copy(path) {
      hidden.planted.get(vine) is some(some(word)) and word.bytes.get(pin.position) == pin.letter
    }
  }
}

pub fn pins_on(name: Name, path: [Bead], vine: Vine) -> List<Pin> {
  claim every pin in result { is_needed(pin, name, path, vine) }

  var pins = List<Pin>()
  for position, bead in hand.layout.beads_of(vine) {
    if path.find(bead) is some(at) { pins.push(Pin { position, letter: name[at] }) }
  }

  pins
}

pub spec fn has_pins(word: Str, pins: [Pin]) -> Bool {
  every pin in pins { word.bytes.get(pin.position) == pin.letter }
}

pub fn meets(word: Str, pins: [Pin]) -> Bool {
  claim result == has_pins(word, pins)

  pins.all(pin => word[pin.position] == pin.letter)
}

pub fn has_any(name: Name, path: [Bead], vine: Vine) -> Bool {
  pins = pins_on(name, path, vine)
  words.offered(hand.length_of(vine)).any(word => meets(word, pins))
}

pub fn all_for(name: Name, path: [Bead], vine: Vine) -> List<Text> {
  claim every word in result { not words.dropped.has(word) }

  pins = pins_on(name, path, vine)
  words.offered(hand.length_of(vine)).filter(word => meets(word, pins))
}
