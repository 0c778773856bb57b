// The groom's search written the obvious way, by recursion, for tests to compare the real one with.
import ../detours { Detour }
import ../groom { Move, Step }
import ../pattern { Bead, Pattern }

type PlainGroom {
  pattern: Pattern,
  letters: List<u8>,
  name: List<u8>,
  known: Set<Bead> = Set(),
  steps: List<Step> = [],
  detours: List<Detour> = [],
}

pub fn plain_steps(pattern: Pattern, letters: [u8], name: [u8], round: [Bead]) -> List<Step> {
  plain_search(pattern, letters, name, round).steps
}

// A detour is whatever one outermost call of `trace` does. Each is given as part of search 0.
pub fn plain_detours(pattern: Pattern, letters: [u8], name: [u8], round: [Bead]) -> List<Detour> {
  plain_search(pattern, letters, name, round).detours
}

fn plain_search(pattern: Pattern, letters: [u8], name: [u8], round: [Bead]) -> PlainGroom {
  var plain = PlainGroom { pattern, letters, name }
  for bead in round {
    if letters[bead] != name[0] {
      plain.go(:scan, bead, [])
      continue
    }

    opening = plain.steps.size
    plain.go(:scan, bead, [bead])
    is_found = plain.trace([bead])
    beads = plain.steps[opening + 1..].map(step => step.bead)
    plain.detours.push(Detour { search: 0, opening, start: bead, beads })
    if is_found { break }
  }

  plain
}

fn PlainGroom.trace(edit self, trail: [Bead]) -> Bool {
  if trail.size == @name.size { return true }
  head = trail[trail.size - 1]
  for bead in 0..@letters.size {
    if not @pattern.joins(head, bead) or trail.has(bead) { continue }
    if @letters[bead] == @name[trail.size] {
      @go(:follow, bead, trail + [bead])
      if @trace(trail + [bead]) { return true }
    } else if not @known.has(bead) {
      @go(:peek, bead, trail)
    }
  }

  @go(:back_out, head, trail[..trail.size - 1])
  false
}

fn PlainGroom.go(edit self, move: Move, bead: Bead, trail: [Bead]) {
  @known.add(bead)
  @steps.push(Step { move, bead, trail })
}
