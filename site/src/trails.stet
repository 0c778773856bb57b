// Where a name, or the start of one, can be traced through the letters on a pattern.
import ./pattern { Bead, Pattern }

// The letter of a bead whose vine has no word yet.
pub const blank: u8 = '.'

// Any beads, one after another. A trail that has the whole name on it, or is being picked for the
// name, is called a path.
pub type Trail = List<Bead>

// A trail spells some text if it goes from bead to joined bead, never visits one twice, and meets
// the text's letters in order. Every claim about the name rests on this definition.
pub spec fn spells(pattern: Pattern, letters: [u8], trail: [Bead], text: [u8]) -> Bool {
  trail.size == text.size
    and (every i in 0..trail.size { trail[i] < letters.size and letters[trail[i]] == text[i] })
    and is_walk(pattern, trail)
}

pub spec fn is_walk(pattern: Pattern, trail: [Bead]) -> Bool {
  (every i in 1..trail.size { pattern.joins(trail[i - 1], trail[i]) })
    and every later in 0..trail.size {
      every earlier in 0..later { trail[earlier] != trail[later] }
    }
}

// Every trail that spells `text`.
pub fn spelling(pattern: Pattern, letters: [u8], text: [u8]) -> List<Trail> {
  require letters.size == pattern.bead_count() and text.size >= 1
  claim every trail: Trail { result.has(trail) == spells(pattern, letters, trail, text) }

  var trails = first_steps(letters, text[0])
  for length in 1..text.size {
    // Each pass makes every trail one bead longer, in every way that it can.
    invariant every trail: Trail {
      trails.has(trail) == spells(pattern, letters, trail, text[..length])
    }

    trails = all_next_steps(pattern, letters, trails, text[length])
  }

  trails
}

// A trail's last bead is a fair step from the rest of it, and has this letter.
spec fn ends_well(pattern: Pattern, letters: [u8], trail: [Bead], letter: u8) -> Bool {
  last = trail.size - 1
  last >= 1
    and pattern.joins(trail[last - 1], trail[last])
    and not trail[..last].has(trail[last])
    and letters.get(trail[last]) == letter
}

pub spec fn has_no_repeats(trails: [Trail]) -> Bool {
  every later in 0..trails.size {
    every earlier in 0..later { trails[earlier] != trails[later] }
  }
}

fn first_steps(letters: [u8], letter: u8) -> List<Trail> {
  claim has_no_repeats(result)
  claim every trail: Trail {
    result.has(trail) == (trail.size == 1 and letters.get(trail[0]) == letter)
  }

  var trails = List<Trail>()
  for bead, found in letters {
    if found == letter { trails.push([bead]) }
  }

  trails
}

fn all_next_steps(pattern: Pattern, letters: [u8], trails: [Trail], letter: u8) -> List<Trail> {
  claim every trail: Trail {
    result.has(trail)
      == (ends_well(pattern, letters, trail, letter) and trails.has(trail[..trail.size - 1]))
  }

  var longer = List<Trail>()
  for start in trails { longer.append(next_steps(pattern, letters, start, letter)) }

  longer
}

// The ways to make a trail one bead longer, so that it ends on `letter`.
fn next_steps(pattern: Pattern, letters: [u8], start: [Bead], letter: u8) -> List<Trail> {
  claim has_no_repeats(result)
  claim every trail: Trail {
    result.has(trail)
      == (ends_well(pattern, letters, trail, letter) and trail[..trail.size - 1] == start)
  }

  neighbors = pattern.neighbors[start[start.size - 1]]
  var longer = List<Trail>()
  for done, bead in neighbors {
    invariant every trail: Trail {
      longer.has(trail)
        == (ends_well(pattern, letters, trail, letter)
          and trail[..trail.size - 1] == start
          and neighbors[..done].has(trail[trail.size - 1]))
    }

    if letters[bead] == letter and not start.has(bead) { longer.push(start + [bead]) }
  }

  longer
}

// A false start spells the first few letters of the name, and no bead can add the next one.
pub spec fn is_false_start(pattern: Pattern, letters: [u8], name: [u8], trail: [Bead]) -> Bool {
  1 <= trail.size < name.size
    and spells(pattern, letters, trail, name[..trail.size])
    and every bead: Bead {
      not spells(pattern, letters, trail + [bead], name[..trail.size + 1])
    }
}

// Every false start, once each, with the longest first.
pub fn false_starts(pattern: Pattern, letters: [u8], name: [u8]) -> List<Trail> {
  require letters.size == pattern.bead_count() and name.size >= 1
  claim every trail: Trail {
    result.has(trail) == is_false_start(pattern, letters, name, trail)
  }

  claim has_no_repeats(result)
  claim every i in 1..result.size { result[i - 1].size >= result[i].size }

  var dead_ends = List<Trail>(), trails = first_steps(letters, name[0])
  for length in 1..name.size {
    invariant has_no_repeats(trails) and has_no_repeats(dead_ends)
    invariant every trail: Trail {
      trails.has(trail) == spells(pattern, letters, trail, name[..length])
    }

    // The false starts that are shorter than these trails have all been found.
    invariant every trail: Trail {
      dead_ends.has(trail)
        == (trail.size < length and is_false_start(pattern, letters, name, trail))
    }

    spec shorter = trails
    var longer = List<Trail>()
    for done, trail in take trails {
      invariant has_no_repeats(longer) and has_no_repeats(dead_ends)
      invariant every other: Trail {
        longer.has(other)
          == (ends_well(pattern, letters, other, name[length])
            and shorter[..done].has(other[..other.size - 1]))
      }

      invariant every other: Trail {
        dead_ends.has(other)
          == ((other.size < length or shorter[..done].has(other))
            and is_false_start(pattern, letters, name, other))
      }

      onward = next_steps(pattern, letters, trail, name[length])
      prove not shorter[..done].has(trail)
      prove spells(pattern, letters, trail, name[..length])
      prove onward.is_empty() == is_false_start(pattern, letters, name, trail) by {
        prove every bead: Bead {
          spells(pattern, letters, trail + [bead], name[..length + 1]) == onward.has(trail + [bead])
        }

        prove if not onward.is_empty() { onward[0] == trail + [onward[0][length]] }
      }

      if onward.is_empty() { dead_ends.push(trail) } else { longer.append(onward) }
    }

    trails = longer
  }

  dead_ends.sorted_by(trail => -trail.size)
}
