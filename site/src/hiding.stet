// Helps the player to hide the name. They choose the path that it takes, one bead at a time, and
// this finds words that put its letters there.
import random { Rng }
import ./design { Design, fits }
import ./fitting { Options, all_fit, has_one_of, solves }
import ./hand
import ./name { Name }
import ./pattern { Bead, Vine }
import ./trails { Trail, blank }
import ./verdict { crosses_vines, is_same_path, judge }
import ./words

// An awkward name has millions of paths that nearly work, so a search gives up after this many.
const max_paths_tried = 400

// Words that fit a path may spell the name a second time, so several sets are tried.
const max_word_sets = 12

// The beads that can take the name's next letter, and still leave a way to finish it.
pub fn next_beads(name: Name, path: [Bead]) -> List<Bead> {
  steps_from(path).filter(bead => finish(name, path + [bead]) is not none)
}

// A whole path, chosen at random. It's none if no way is found to hide the name.
pub fn random_path(name: Name, edit rng: Rng) -> Trail? {
  var firsts = steps_from([])
  rng.shuffle(edit firsts)
  for first in firsts {
    if finish(name, [first]) is some(path) { return path }
  }

  none
}

// This is one way that the move could have gone, with any words that the page is allowed to pick.
spec fn is_fair_move(moved: Design, design: Design, path: [Bead]) -> Bool {
  moved.name == design.name and moved.is_hidden_along(path) and moved.adds_no_dropped_word(design)
}

// Hides the name along a path, and keeps each of the design's words that can stay.
pub fn hide_along(design: Design, path: [Bead]) -> Design? {
  claim if result is some(moved) {
    moved.name == design.name and moved.verdict() is :hidden(only) and is_same_path(only, path)
  }

  // The first bead that was picked gets the first letter, and so on.
  claim if result is some(moved) { moved.has_copy(path) }

  // No other choice of words keeps all those that stayed, and one more.
  claim if result is some(moved) {
    every other: Design {
      if is_fair_move(other, design, path) and other.keeps_words_of(moved, design) {
        moved.keeps_words_of(other, design)
      }
    }
  }

  claim if result is some(moved) { moved.adds_no_dropped_word(design) }
  claim if design.verdict() is :hidden(_) and design.has_copy(path) { result == design }

  if design.is_hidden_along(path) { return design }
  first_try = try plant_path(design.name, path)
  fitting.fit_keeping(design, path, options_for(design, path, first_try))
}

// The words that each of the path's vines could have. The player's own may be a dropped one.
fn options_for(design: Design, path: [Bead], first_try: Design) -> Options {
  proved require first_try.has_no_dropped_word()
  claim all_fit(result)
  claim every vine, listed in result {
    every word in listed { not words.dropped.has(word) or design.planted[vine] == word }
  }

  claim every moved: Design {
    if is_fair_move(moved, design, path) { solves(moved, design.name, path, result) }
  }

  List.filled_by(hand.vine_count, vine => options_on(design, path, first_try, vine))
}

fn options_on(design: Design, path: [Bead], first_try: Design, vine: Vine) -> List<Text> {
  proved require first_try.has_no_dropped_word() and vine < hand.vine_count
  claim every word in result {
    fits(word, vine) and (not words.dropped.has(word) or design.planted[vine] == word)
  }

  claim result.is_empty() or every moved: Design {
    if is_fair_move(moved, design, path) { has_one_of(moved, vine, result) }
  }

  pins = pins_on(design.name, path, vine)
  if pins.is_empty() { return [] }
  prove every moved: Design {
    if is_fair_move(moved, design, path) {
      is_needed(pins[0], design.name, path, vine)
        and moved.planted[vine] is some(word)
        and has_pins(word, pins)
    }
  }

  // The words that were tried first stay the favorites, so the same path gets the same words.
  var listed = words_for(design.name, path, vine)
  if design.planted[vine] is some(own) and meets(own, pins) { listed.insert(0, own) }
  if first_try.planted[vine] is some(picked) { listed.insert(0, picked) }
  listed
}

// Puts a random word on each bare vine, and never makes another copy of the name.
pub fn fill_bare_vines(edit design: Design, edit rng: Rng) {
  claim design.name == old design.name and design.verdict() == (old design).verdict()
  claim every vine, word in old design.planted { word is none or design.planted[vine] == word }
  claim design.adds_no_dropped_word(old design)

  for vine in 0..hand.vine_count {
    if design.planted[vine] is not none { continue }
    var shuffled = words.offered(hand.length_of(vine)).list()
    rng.shuffle(edit shuffled)
    for word in shuffled {
      if plant_harmlessly(edit design, vine, word) { break }
    }
  }
}

// Plants a word only if that leaves the copies of the name just as they were.
fn plant_harmlessly(edit design: Design, vine: Vine, word: Str) -> Bool {
  claim design.name == old design.name and design.verdict() == (old design).verdict()
  claim every other, kept in old design.planted { other == vine or design.planted[other] == kept }
  claim if result { design.planted[vine] == word } else { identical(design, old design) }

  var changed = design
  if not changed.plant(vine, word) or changed.verdict() != design.verdict() { return false }
  design = changed
  true
}

fn steps_from(path: [Bead]) -> List<Bead> {
  head = path.last() else return List.filled_by(hand.layout.bead_count(), bead => bead)
  hand.layout.neighbors[head].filter(bead => not path.has(bead))
}

// Searches depth first for a whole path that begins with `start`. Each part of that path is then
// sure to be found again, since the search from there is a part of this one.
fn finish(name: Name, start: [Bead]) -> Trail? {
  var pending: List<Trail> = [start]
  for _ in 0..max_paths_tried {
    path = try pending.pop()
    if not has_word_for(name, path, hand.layout.vine_of[path[path.size - 1]]) { continue }
    if path.size < name.size {
      pending.append(onward_paths(path))
    } else if plant_path(name, path) is not none {
      return path
    }
  }

  none
}

// Crossing to another vine asks the least of the words, so those paths go last, to be tried first.
fn onward_paths(path: [Bead]) -> List<Trail> {
  steps_from(path)
    .sorted_by(
      bead => -path.count(other => hand.layout.vine_of[other] == hand.layout.vine_of[bead])
    )
    .map(bead => path + [bead])
}

// A design with words on just the path's vines. The same path always gets the same words.
fn plant_path(name: Name, path: [Bead]) -> Design? {
  claim if result is some(design) { design.name == name and design.is_hidden_along(path) }
  claim if result is some(design) { design.has_no_dropped_word() }

  if not crosses_vines(hand.layout, path) { return none }

  // If the path's own letters spell the name twice, as ANANTH's may, no words can help.
  var alone = List.filled(hand.layout.bead_count(), blank)
  for i, bead in path { alone[bead] = name[i] }
  if judge(hand.layout, alone, name) is :repeated(_) { return none }

  vines = Set.of(path.map(bead => hand.layout.vine_of[bead]))
  by_vine = Map.of(vines.keys(), vine => (vine, words_for(name, path, vine)))
  var rng = random.new(path.sum())
  for _ in 0..max_word_sets {
    var design = Design(name)
    for vine, candidates in by_vine { _ = design.plant(vine, try rng.choice(candidates)) }

    if design.is_hidden_along(path) { return design }
  }

  none
}

// A letter that a vine's word needs to have.
data Pin { position: Size, letter: u8 }

// However the name is hidden along the path, this vine has a word with the pin's letter.
spec fn is_needed(pin: Pin, name: Name, path: [Bead], vine: Vine) -> Bool {
  every hidden: Design {
    if hidden.name == name and hidden.has_copy(path) {
      hidden.planted.get(vine) is some(some(word)) and word.bytes.get(pin.position) == pin.letter
    }
  }
}

fn pins_on(name: Name, path: [Bead], vine: Vine) -> List<Pin> {
  claim every pin in result { is_needed(pin, name, path, vine) }

  var pins = List<Pin>()
  for position, bead in hand.layout.beads_of(vine) {
    if path.find(bead) is some(at) { pins.push(Pin { position, letter: name[at] }) }
  }

  pins
}

spec fn has_pins(word: Str, pins: [Pin]) -> Bool {
  every pin in pins { word.bytes.get(pin.position) == pin.letter }
}

fn meets(word: Str, pins: [Pin]) -> Bool {
  claim result == has_pins(word, pins)

  pins.all(pin => word[pin.position] == pin.letter)
}

fn has_word_for(name: Name, path: [Bead], vine: Vine) -> Bool {
  pins = pins_on(name, path, vine)
  words.offered(hand.length_of(vine)).any(word => meets(word, pins))
}

fn words_for(name: Name, path: [Bead], vine: Vine) -> List<Text> {
  claim every word in result { not words.dropped.has(word) }

  pins = pins_on(name, path, vine)
  words.offered(hand.length_of(vine)).filter(word => meets(word, pins))
}
