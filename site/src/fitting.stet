// Picks a word for each vine from its options, so that the name appears along just one path.
// Words clash if two vines have the same one, or if they make an extra copy of the name.
import ./design { Design, fits }
import ./hand
import ./name { Name }
import ./pattern { Bead, Vine }
import ./verdict { is_same_path }

// The words that a vine may have, with the favorite first.
pub type Words = List<Text> where it.size >= 1

// There's one for each vine. It's none if the vine needs no word, and that vine is left bare.
pub type Options = List<Words?>

// One way to end a clash, which is to give this vine one of these words.
data WayOut { vine: Vine, words: Words }

type Outcome = solved(Design) | clashed(List<WayOut>)

pub spec fn all_fit(options: Options) -> Bool {
  options.size == hand.vine_count and every vine, allowed in options {
    if allowed is some(words) {
      every word in words { fits(word, vine) }
    }
  }
}

pub spec fn has_one_of(design: Design, vine: Vine, words: [Text]) -> Bool {
  vine < hand.vine_count and design.planted[vine] is some(word) and words.has(word)
}

// The design hides the name along the path, and has one of the options wherever there are any.
pub spec fn solves(design: Design, name: Name, path: [Bead], options: Options) -> Bool {
  design.name == name and design.is_hidden_along(path) and every vine, allowed in options {
    if allowed is some(words) { has_one_of(design, vine, words) }
  }
}

spec fn adds_nothing(design: Design, options: Options) -> Bool {
  every vine, allowed in options { allowed is not none or design.planted[vine] is none }
}

spec fn narrows(way: WayOut, options: Options) -> Bool {
  options.get(way.vine) is some(some(words)) and every word in way.words { words.has(word) }
}

// No solution is missed by trying just these.
spec fn are_only_ways(ways: [WayOut], name: Name, path: [Bead], options: Options) -> Bool {
  (every way in ways { narrows(way, options) }) and every design: Design {
    if solves(design, name, path, options) {
      any way in ways { has_one_of(design, way.vine, way.words) }
    }
  }
}

// Finds a solution that keeps each of the player's words that can stay along with those before it.
pub fn fit_keeping(players: Design, path: [Bead], options: Options) -> Design? {
  proved require all_fit(options)
  claim if result is some(best) {
    solves(best, players.name, path, options) and every vine, word in best.planted {
      word is none
        or word == players.planted[vine]
        or (options[vine] is some(words) and has_one_of(best, vine, words))
    }
  }

  claim if result is some(best) {
    every other: Design {
      if solves(other, players.name, path, options) and other.keeps_words_of(best, players) {
        best.keeps_words_of(other, players)
      }
    }
  }

  var best = try fit(players.name, path, options), settled = options
  for vine, planted in players.planted {
    invariant all_fit(settled)
      and solves(best, players.name, path, settled)
      and adds_nothing(best, settled)
    invariant every at, allowed in settled {
      allowed == options[at]
        or (at < vine
          and is_settled(allowed, players.planted[at])
          and players.planted[at] is some(word)
          and may_stay(word, options[at]))
    }

    // A word that didn't stay is in no solution that's left.
    invariant every other: Design {
      if solves(other, players.name, path, settled) {
        every done in 0..vine {
          players.planted[done] is none
            or other.planted[done] != players.planted[done]
            or is_settled(settled[done], players.planted[done])
        }
      }
    }

    word = planted else continue
    if not may_stay(word, options[vine]) { continue }
    var wanted = settled
    wanted[vine] = [word]
    best = fit(players.name, path, wanted) else continue
    settled = wanted
  }

  best
}

// A player's word may stay if it's among its vine's options, or if that vine needs no word.
fn may_stay(word: Text, allowed: Words?) -> Bool { allowed?.has(word) else true }

// The planted word is the only option left.
spec fn is_settled(allowed: Words?, planted: Text?) -> Bool {
  allowed is some(words) and words.size == 1 and planted == words[0]
}

// Tries the favorites, and if they clash, each way out of that clash. Every option has to have the
// path's letters. The search never gives up, but each clash rules out so much that it's short.
fn fit(name: Name, path: [Bead], options: Options) -> Design? {
  proved require all_fit(options)
  claim match result {
    some(design) => solves(design, name, path, options) and adds_nothing(design, options)
    none => every design: Design { not solves(design, name, path, options) }
  }

  ways = match try_favorites(name, path, options) {
    :solved(design) => return design
    :clashed(found) => found
  }

  for done, way in ways {
    invariant every design: Design {
      if solves(design, name, path, options) {
        every tried in ways[..done] { not has_one_of(design, tried.vine, tried.words) }
      }
    }

    var narrowed = options
    narrowed[way.vine] = way.words
    if fit(name, path, narrowed) is some(design) { return design }
  }

  none
}

fn try_favorites(name: Name, path: [Bead], options: Options) -> Outcome {
  proved require all_fit(options)
  claim match result {
    :solved(design) => solves(design, name, path, options) and adds_nothing(design, options)
    :clashed(ways) => are_only_ways(ways, name, path, options)
  }

  var favorites = Design(name)
  for vine, allowed in options {
    invariant every at, planted in favorites.planted {
      planted == if at < vine and options[at] is some(words) { some(words[0]) } else { none }
    }

    word = (allowed else continue)[0]
    if favorites.planted.find(word) is some(other) {
      return :clashed(ways_to_part(name, path, options, word, other, vine))
    }

    _ = favorites.plant(vine, word)
  }

  if favorites.is_hidden_along(path) { return :solved(favorites) }

  // The copy with the fewest ways out is the quickest to show that nothing will do.
  var fewest: List<WayOut>? = none
  for extra in favorites.verdict().copies() {
    if is_same_path(extra, path) { continue }
    ways = ways_to_break(favorites, extra, path, options)
    if fewest is some(known) and known.size <= ways.size { continue }
    fewest = ways
  }

  :clashed(fewest else panic("the options don't spell the name"))
}

// Two vines can't have the same word.
fn ways_to_part(
  name: Name,
  path: [Bead],
  options: Options,
  word: Text,
  first: Vine,
  second: Vine,
) -> List<WayOut> {
  proved require all_fit(options) and first < second < hand.vine_count
  proved require options[first] is not none and options[second] is not none
  claim are_only_ways(result, name, path, options)

  var ways = List<WayOut>()
  if way_out(options, second, other => other != word) is some(way) { ways.push(way) }
  if way_out(options, first, other => other != word) is some(way) { ways.push(way) }
  ways
}

// A copy goes once any of its beads has another letter.
fn ways_to_break(favorites: Design, extra: [Bead], path: [Bead], options: Options) -> List<WayOut> {
  proved require all_fit(options) and adds_nothing(favorites, options)
  proved require favorites.has_copy(extra) and not is_same_path(extra, path)
  claim are_only_ways(result, favorites.name, path, options)

  name = favorites.name
  var ways = List<WayOut>()
  for i, bead in extra {
    invariant every other: Design {
      if solves(other, name, path, options) {
        (any way in ways { has_one_of(other, way.vine, way.words) })
          or every done in 0..i { other.letters()[extra[done]] == name[done] }
      }
    }

    vine = hand.layout.vine_of[bead]
    found = way_out(options, vine, word => word[bead - hand.first_beads[vine]] != name[i])
    proof design.letter_is_from_word(favorites, bead, i)
    prove options[vine] is not none
    prove every other: Design {
      if solves(other, name, path, options) {
        (found is some(way) and has_one_of(other, vine, way.words))
          or other.letters()[bead] == name[i]
      }
    } by {
      if other.name == name { design.letter_is_from_word(other, bead, i) }
    }

    if found is some(way) { ways.push(way) }
  }

  prove every other: Design {
    if solves(other, name, path, options) { not other.has_copy(extra) }
  }

  ways
}

// Narrows a vine to the words that would end a clash. If none would, that vine is no way out.
fn way_out(options: Options, vine: Vine, ends_clash: fn(Text) -> Bool) -> WayOut? {
  allowed = try options[vine]
  WayOut { vine, words: try Words.of(allowed.filter(ends_clash)) }
}
