// The groom's search written the obvious way, by recursion, for tests to compare the real one with.
import ./groom { Move, Step }
import ./pattern { Bead, Pattern }

type PlainGroom {
  pattern: Pattern,
  letters: List<u8>,
  name: List<u8>,
  known: Set<Bead> = Set(),
  steps: List<Step> = [],
}

pub fn plain_steps(pattern: Pattern, letters: [u8], name: [u8], round: [Bead]) -> List<Step> {
  var plain = PlainGroom { pattern, letters, name }
  for bead in round {
    if letters[bead] != name[0] {
      plain.go(:scan, bead, [])
      continue
    }

    plain.go(:scan, bead, [bead])
    if plain.trace([bead]) { break }
  }

  plain.steps
}

fn PlainGroom.trace(edit self, trail: [Bead]) -> Bool {
  if trail.size == @name.size { return true }
  head = trail[trail.size - 1]
  for bead in 0..@letters.size {
    if not @pattern.joins(head, bead) or trail.has(bead) { continue }
    if @letters[bead] == @name[trail.size] {
      @go(:follow, bead, trail + [bead])
      if @trace(trail + [bead]) { return true }
    } else if not @known.has(bead) {
      @go(:peek, bead, trail)
    }
  }

  @go(:back_out, head, trail[..trail.size - 1])
  false
}

fn PlainGroom.go(edit self, move: Move, bead: Bead, trail: [Bead]) {
  @known.add(bead)
  @steps.push(Step { move, bead, trail })
}
