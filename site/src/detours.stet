// The times that the groom leaves his round, to follow the name's first letter.
import ./groom { Step }
import ./pattern { Bead }

// He reads the first letter on `start`, in the step at position `opening` of search number
// `search`. `beads` has the bead of each step after that, until he has backed out or finished the
// name.
pub data Detour { search: Size, opening: Size, start: Bead, beads: List<Bead> = [] }

// The detours of all these searches, in the order that he takes them.
pub fn in_searches(searches: [List<Step>]) -> List<Detour> {
  var found = List<Detour>()
  for search, steps in searches { found.append(in_search(search, steps)) }

  found
}

fn in_search(search: Size, steps: [Step]) -> List<Detour> {
  var found = List<Detour>()
  for opening, step in steps {
    if step.move != :scan {
      found[found.size - 1].beads.push(step.bead)
    } else if not step.trail.is_empty() {
      found.push(Detour { search, opening, start: step.bead })
    }
  }

  found
}
