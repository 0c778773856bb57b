// The times that the groom leaves his round, to follow the name's first letter.
import ./groom { Step }
import ./pattern { Bead }
import ./search { beads_read, reads_between_trails }

// He reads the first letter on `start`, in the step at position `opening` of search number
// `search`. `beads` has the bead of each step after that, until he has backed out or finished the
// name.
pub data Detour { search: Size, opening: Size, start: Bead, beads: List<Bead> = [] }

pub spec fn steps_in(all: [Detour]) -> Int { all.sum(detour => detour.beads.size) }

pub spec fn steps_off_round(steps: [Step]) -> Int { steps.size - beads_read(steps) }

// It opens on a bead of his round that starts a trail, and lasts until that's gone or he stops.
pub spec fn is_detour_of(steps: [Step], detour: Detour) -> Bool {
  last = detour.opening + detour.beads.size
  has_begun(steps, detour) and (last == steps.size - 1 or steps[last].trail.is_empty())
}

spec fn has_begun(steps: [Step], detour: Detour) -> Bool {
  detour.opening + detour.beads.size < steps.size
    and steps[detour.opening].move == :scan
    and steps[detour.opening].bead == detour.start
    and not steps[detour.opening].trail.is_empty()
    and every i, bead in detour.beads {
      steps[detour.opening + 1 + i].move != :scan and steps[detour.opening + 1 + i].bead == bead
    }
}

// The detours of all these searches, in the order that he takes them.
pub fn in_searches(searches: [List<Step>]) -> List<Detour> {
  proved require every steps in searches { reads_between_trails(steps) }

  // Every step that isn't on his round is on one detour.
  claim steps_in(result) == searches.sum(steps => steps_off_round(steps))
  claim every detour in result {
    detour.search < searches.size and is_detour_of(searches[detour.search], detour)
  }

  var found = List<Detour>()
  for number, steps in searches { found.append(in_search(number, steps)) }

  found
}

fn in_search(number: Size, steps: [Step]) -> List<Detour> {
  proved require reads_between_trails(steps)
  claim never panics
  claim steps_in(result) == steps_off_round(steps)
  claim every detour in result { detour.search == number and is_detour_of(steps, detour) }

  var found = List<Detour>()
  for at, step in steps {
    invariant every detour in found { detour.search == number and has_begun(steps, detour) }

    // Only the latest detour can be unfinished, and it is if he still has a trail.
    invariant if at > 0 and not steps[at - 1].trail.is_empty() {
      found.last() is some(latest) and latest.opening + latest.beads.size == at - 1
    }

    invariant every i, detour in found {
      steps[detour.opening + detour.beads.size].trail.is_empty()
        or (i == found.size - 1 and detour.opening + detour.beads.size == at - 1)
    }

    if step.move != :scan {
      found[found.size - 1].beads.push(step.bead)
    } else if not step.trail.is_empty() {
      found.push(Detour { search: number, opening: at, start: step.bead })
    }
  }

  found
}
