// How the groom thinks. Nothing here is ever given the design's letters. He says which bead he'll
// step to next, and is then told the one letter that's on it.
import ./pattern { Bead, Pattern }
import ./trails { Trail }

pub type Move =
  | scan      // He reads the next bead of his round, hoping for the name's first letter.
  | follow    // He tries a bead beside his trail, and it has the letter that he needs.
  | peek      // He tries a bead beside his trail, and it has some other letter.
  | back_out  // He leaves a dead end.

// `trail` is what he has traced once the step is over.
pub data Step { move: Move, bead: Bead, trail: Trail }

pub type Groom {
  pub readonly name: List<u8>,
  // The letters that he has inspected.
  pub readonly seen: Map<Bead, u8> = Map(),
  // The beads that he has traced so far, which spell the start of the name.
  pub readonly trail: Trail = [],
  // The trails that he still means to try, with the next one last.
  pub readonly leads: List<Trail>,
}

// His round is the order in which he reads the beads, when he has no trail to follow.
pub fn Groom.new(name: [u8], round: [Bead]) -> Groom {
  Groom { name, leads: round.reversed().map(bead => [bead]) }
}

pub fn Groom.has_found_name(self) -> Bool { @trail.size == @name.size }

// This is none once he has found the name, or has nothing left to try.
pub fn Groom.next_bead(self) -> Bead? {
  if @has_found_name() { return none }
  if @is_at_dead_end() { @trail[@trail.size - 1] } else { try (try @leads.last()).last() }
}

// A lead is a trail with one more bead, so a shorter one branches off from further back.
fn Groom.is_at_dead_end(self) -> Bool {
  not @trail.is_empty() and (@leads.last()?.size else 0) <= @trail.size
}

// Takes the step to `next_bead`, which turns out to have `letter` on it.
pub fn Groom.step(edit self, pattern: Pattern, letter: u8) -> Step {
  bead = @next_bead() else panic("the groom's search is over")
  if @is_at_dead_end() {
    @trail.pop()
    return Step { move: :back_out, bead, trail: @trail }
  }

  lead = @leads.pop() else panic("he only moves forward along a lead")
  is_promising = letter == @name[lead.size - 1]
  @seen[bead] = letter
  if is_promising {
    @trail = lead
    if not @has_found_name() { @leads.append(leads_from(pattern, lead)) }
  }

  @leads.retain(other => not is_ruled_out(@name, @seen, other))
  move: Move = if lead.size == 1 { :scan } else if is_promising { :follow } else { :peek }
  Step { move, bead, trail: @trail }
}

// He tries the lowest bead first, so that one goes last.
fn leads_from(pattern: Pattern, trail: [Bead]) -> List<Trail> {
  var leads = List<Trail>()
  for bead in reverse pattern.neighbors[trail[trail.size - 1]] {
    if not trail.has(bead) { leads.push(trail + [bead]) }
  }

  leads
}

// He doesn't leave his trail for a letter that he remembers is wrong. He does walk all of his
// round.
fn is_ruled_out(name: [u8], seen: Map<Bead, u8>, lead: [Bead]) -> Bool {
  lead.size > 1 and seen.get(lead[lead.size - 1]) is some(letter) and letter != name[lead.size - 1]
}
