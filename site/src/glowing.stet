// Finds where a name can be hidden: the beads that glow as its path is picked, or a whole path.
// The page is frozen meanwhile, so the search is a quick one, and may miss a bead that would work.
import random { Rng }
import ./hand
import ./name { Name }
import ./path_words
import ./pattern { Bead }
import ./trails { Trail }

// An awkward name has millions of paths that nearly work, so a search gives up after this many.
const max_paths_tried = 400

// The beads that can take the name's next letter, and still leave a way to finish it.
pub fn next_beads(name: Name, path: [Bead]) -> List<Bead> {
  steps_from(path).filter(bead => finish(name, path + [bead]) is not none)
}

// A whole path, chosen at random. It's none if no way is found to hide the name.
pub fn random_path(name: Name, edit rng: Rng) -> Trail? {
  var firsts = steps_from([])
  rng.shuffle(edit firsts)
  for first in firsts {
    if finish(name, [first]) is some(path) { return path }
  }

  none
}

fn steps_from(path: [Bead]) -> List<Bead> {
  head = path.last() else return List.filled_by(hand.layout.bead_count(), bead => bead)
  hand.layout.neighbors[head].filter(bead => not path.has(bead))
}

// Searches depth first for a whole path that begins with `start`. Each part of that path is then
// sure to be found again, since the search from there is a part of this one.
fn finish(name: Name, start: [Bead]) -> Trail? {
  var pending: List<Trail> = [start]
  for _ in 0..max_paths_tried {
    path = try pending.pop()
    if not path_words.has_any(name, path, hand.layout.vine_of[path[path.size - 1]]) { continue }
    if path.size < name.size {
      pending.append(onward_paths(path))
    } else if path_words.quick_pick(name, path) is not none {
      return path
    }
  }

  none
}

// Crossing to another vine asks the least of the words, so those paths go last, to be tried first.
fn onward_paths(path: [Bead]) -> List<Trail> {
  steps_from(path)
    .sorted_by(
      bead => -path.count(other => hand.layout.vine_of[other] == hand.layout.vine_of[bead])
    )
    .map(bead => path + [bead])
}
