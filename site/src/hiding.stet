// Helps the player to hide the name. They choose the route that it takes, one bead at a time, and
// this finds words that put its letters there.
import random { Rng }
import ./design { Design }
import ./hand
import ./name { Name }
import ./pattern { Bead, Vine }
import ./trails { Trail, blank }
import ./verdict { crosses_vines, is_same_path, judge }
import ./words

// An awkward name has millions of routes that nearly work, so a search gives up after this many.
const max_routes_tried = 400

// Words that fit a route may spell the name a second time, so several sets are tried.
const max_word_sets = 12

// The beads that can take the name's next letter, and still leave a way to finish it.
pub fn next_beads(name: Name, route: [Bead]) -> List<Bead> {
  steps_from(route).filter(bead => finish(name, route + [bead]) is not none)
}

// A whole route, chosen at random. It's none if no way is found to hide the name.
pub fn random_route(name: Name, edit rng: Rng) -> Trail? {
  var firsts = steps_from([])
  rng.shuffle(edit firsts)
  for first in firsts {
    if finish(name, [first]) is some(route) { return route }
  }

  none
}

// A word is only lost if it would make or break a copy, or is now on another vine.
spec fn is_back_or_blocked(moved: Design, vine: Vine, planted: Text?) -> Bool {
  word = planted else return true
  moved.planted[vine] == word
    or moved.uses_elsewhere(word, vine)
    or moved.with_word(vine, word).verdict() != moved.verdict()
}

// Hides the name along a route, and keeps each of the design's words that doesn't get in the way.
pub fn hide_along(design: Design, route: [Bead]) -> Design? {
  claim if result is some(moved) {
    moved.name == design.name and moved.verdict() is :hidden(path) and is_same_path(path, route)
  }

  // The first bead that was picked gets the first letter, and so on.
  claim if result is some(moved) { moved.has_copy(route) }

  claim if result is some(moved) {
    every vine, planted in design.planted { is_back_or_blocked(moved, vine, planted) }
  }

  claim if result is some(moved) { moved.adds_no_dropped_word(design) }
  claim if design.verdict() is :hidden(_) and design.has_copy(route) { result == design }

  if design.is_hidden_along(route) { return design }
  var moved = try plant_route(design.name, route)

  // Each turn brings one more word back, and none is taken away again.
  loop {
    invariant moved.is_hidden_along(route)

    if not bring_back_word(edit moved, design)
        and not make_room_for_word(edit moved, design, route) {
      return moved
    }
  }
}

// Plants one more of the player's words. Returns false if each that's missing is in the way.
fn bring_back_word(edit moved: Design, design: Design) -> Bool {
  claim moved.name == old moved.name and moved.verdict() == (old moved).verdict()
  claim result or every vine, planted in design.planted { is_back_or_blocked(moved, vine, planted) }
  claim if (old moved).adds_no_dropped_word(design) { moved.adds_no_dropped_word(design) }

  for vine, planted in design.planted {
    word = planted else continue
    if moved.planted[vine] != word and plant_harmlessly(edit moved, vine, word) { return true }
  }

  false
}

// The route's words were picked without regard to the player's. So one of them may be the very word
// that's missing, or spell the name again with it. This looks for another to take its place.
fn make_room_for_word(edit moved: Design, design: Design, route: [Bead]) -> Bool {
  claim moved.name == old moved.name and moved.verdict() == (old moved).verdict()
  claim result or identical(moved, old moved)
  claim if (old moved).adds_no_dropped_word(design) { moved.adds_no_dropped_word(design) }

  verdict = moved.verdict()
  for vine, planted in design.planted {
    word = planted else continue
    if moved.planted[vine] == word or not meets(word, pins_on(design.name, route, vine)) {
      continue
    }

    for other, picked in copy moved.planted {
      if other == vine or picked is none or picked == design.planted[other] { continue }
      for stand_in in words_for(design.name, route, other) {
        var changed = moved.with_word(other, stand_in)
        if changed.plant(vine, word) and changed.verdict() == verdict {
          moved = changed
          return true
        }
      }
    }
  }

  false
}

// Puts a random word on each bare vine, and never makes another copy of the name.
pub fn fill_bare_vines(edit design: Design, edit rng: Rng) {
  claim design.name == old design.name and design.verdict() == (old design).verdict()
  claim every vine, word in old design.planted { word is none or design.planted[vine] == word }
  claim design.adds_no_dropped_word(old design)

  for vine in 0..hand.vine_count {
    if design.planted[vine] is not none { continue }
    var shuffled = words.offered(hand.length_of(vine)).list()
    rng.shuffle(edit shuffled)
    for word in shuffled {
      if plant_harmlessly(edit design, vine, word) { break }
    }
  }
}

// Plants a word only if that leaves the copies of the name just as they were.
fn plant_harmlessly(edit design: Design, vine: Vine, word: Str) -> Bool {
  claim design.name == old design.name and design.verdict() == (old design).verdict()
  claim every other, kept in old design.planted { other == vine or design.planted[other] == kept }
  claim if result { design.planted[vine] == word } else { identical(design, old design) }

  var changed = design
  if not changed.plant(vine, word) or changed.verdict() != design.verdict() { return false }
  design = changed
  true
}

fn steps_from(route: [Bead]) -> List<Bead> {
  head = route.last() else return List.filled_by(hand.layout.bead_count(), bead => bead)
  hand.layout.neighbors[head].filter(bead => not route.has(bead))
}

// Searches depth first for a whole route that begins with `start`. Each part of that route is then
// sure to be found again, since the search from there is a part of this one.
fn finish(name: Name, start: [Bead]) -> Trail? {
  var pending: List<Trail> = [start]
  for _ in 0..max_routes_tried {
    route = try pending.pop()
    if not has_word_for(name, route, hand.layout.vine_of[route[route.size - 1]]) { continue }
    if route.size < name.size {
      pending.append(onward_routes(route))
    } else if plant_route(name, route) is not none {
      return route
    }
  }

  none
}

// Crossing to another vine asks the least of the words, so those routes go last, to be tried first.
fn onward_routes(route: [Bead]) -> List<Trail> {
  steps_from(route)
    .sorted_by(
      bead => -route.count(other => hand.layout.vine_of[other] == hand.layout.vine_of[bead])
    )
    .map(bead => route + [bead])
}

// A design with words on just the route's vines. The same route always gets the same words.
fn plant_route(name: Name, route: [Bead]) -> Design? {
  claim if result is some(design) { design.name == name and design.is_hidden_along(route) }
  claim if result is some(design) { design.has_no_dropped_word() }

  if not crosses_vines(hand.layout, route) { return none }

  // If the route's own letters spell the name twice, as ANANTH's may, no words can help.
  var alone = List.filled(hand.layout.bead_count(), blank)
  for i, bead in route { alone[bead] = name[i] }
  if judge(hand.layout, alone, name) is :repeated(_) { return none }

  vines = Set.of(route.map(bead => hand.layout.vine_of[bead]))
  fitting = Map.of(vines.keys(), vine => (vine, words_for(name, route, vine)))
  var rng = random.new(route.sum())
  for _ in 0..max_word_sets {
    var design = Design(name)
    for vine, candidates in fitting { _ = design.plant(vine, try rng.choice(candidates)) }

    if design.is_hidden_along(route) { return design }
  }

  none
}

// A letter that a vine's word needs to have.
data Pin { position: Size, letter: u8 }

fn pins_on(name: Name, route: [Bead], vine: Vine) -> List<Pin> {
  var pins = List<Pin>()
  for position, bead in hand.layout.beads_of(vine) {
    if route.find(bead) is some(at) { pins.push(Pin { position, letter: name[at] }) }
  }

  pins
}

fn meets(word: Str, pins: [Pin]) -> Bool { pins.all(pin => word[pin.position] == pin.letter) }

fn has_word_for(name: Name, route: [Bead], vine: Vine) -> Bool {
  pins = pins_on(name, route, vine)
  words.offered(hand.length_of(vine)).any(word => meets(word, pins))
}

fn words_for(name: Name, route: [Bead], vine: Vine) -> List<Text> {
  claim every word in result { not words.dropped.has(word) }

  pins = pins_on(name, route, vine)
  words.offered(hand.length_of(vine)).filter(word => meets(word, pins))
}
