// How the groom thinks. Nothing here is ever given the design's letters. He says which bead he'll
// step to next, and is then told the one letter that's on it.
import ./pattern { Bead, Pattern }
import ./trails { Trail, is_walk, spells }

pub type Move =
  | scan      // He reads the next bead of his round, hoping for the name's first letter.
  | follow    // He tries a bead beside his trail, and it has the letter that he needs.
  | peek      // He tries a bead beside his trail, and it has some other letter.
  | back_out  // He leaves a dead end.

// `trail` is what he has traced once the step is over.
pub data Step { move: Move, bead: Bead, trail: Trail }

pub type Groom {
  pub readonly name: List<u8>,
  // The letters that he has inspected.
  pub readonly seen: Map<Bead, u8> = Map(),
  // The beads that he has traced so far, which spell the start of the name.
  pub readonly trail: Trail = [],
  // The trails that he still means to try, with the next one last.
  pub readonly leads: List<Trail>,
}

// His round is the order in which he reads the beads, when he has no trail to follow.
pub fn Groom.new(name: [u8], round: [Bead]) -> Groom {
  claim result.name == name and result.seen.is_empty() and result.trail.is_empty()
  claim every lead in result.leads { lead.size == 1 and round.has(lead[0]) }
  claim every bead in round { result.leads.has([bead]) }
  claim result.keeps_to(round, 0)

  Groom { name, leads: round.reversed().map(bead => [bead]) }
}

pub fn Groom.has_found_name(self) -> Bool { @trail.size == @name.size }

// This is none once he has found the name, or has nothing left to try.
pub fn Groom.next_bead(self) -> Bead? {
  if @has_found_name() { return none }
  if @is_at_dead_end() { @trail[@trail.size - 1] } else { try (try @leads.last()).last() }
}

// A lead is a trail with one more bead, so a shorter one branches off from further back.
fn Groom.is_at_dead_end(self) -> Bool {
  not @trail.is_empty() and (@leads.last()?.size else 0) <= @trail.size
}

// What he remembers, what he has traced and what he means to try all agree with the design.
pub spec fn Groom.is_right_about(self, pattern: Pattern, letters: [u8]) -> Bool {
  (every bead, letter in @seen { letters.get(bead) == letter })
    and @trail.size <= @name.size
    and spells(pattern, letters, @trail, @name[..@trail.size])
    and every lead in @leads { is_fair_lead(pattern, letters, @name, lead) }
}

// All but a lead's last bead spell the start of the name.
pub spec fn is_fair_lead(pattern: Pattern, letters: [u8], name: [u8], lead: [Bead]) -> Bool {
  1 <= lead.size <= name.size
    and is_walk(pattern, lead)
    and every i in 0..lead.size - 1 { letters.get(lead[i]) == name[i] }
}

// Every bead that he may step to is one of the pattern's.
pub spec fn Groom.stays_on(self, pattern: Pattern) -> Bool {
  (every bead in @trail { bead < pattern.bead_count() }) and every lead in @leads {
    1 <= lead.size <= @name.size and every bead in lead { bead < pattern.bead_count() }
  }
}

// He has read this many beads of his round, and his first leads are the rest of it. His trail and
// his other leads all start on the last bead that he read, and the longest of them come last.
pub spec fn Groom.keeps_to(self, round: [Bead], read: Int) -> Bool {
  unread = round.size - read
  0 <= read <= round.size
    and unread <= @leads.size
    and (every i in 0..unread { @leads[i] == [round[round.size - 1 - i]] })
    and (@trail.is_empty() or (read > 0 and @trail[0] == round[read - 1]))
    and (every i in unread..@leads.size {
      1 < @leads[i].size <= @trail.size + 1 and @leads[i][0] == @trail[0]
    })
    and are_shortest_first(@leads)
}

pub spec fn are_shortest_first(leads: [Trail]) -> Bool {
  every later in 0..leads.size {
    every earlier in 0..later { leads[earlier].size <= leads[later].size }
  }
}

pub spec fn Groom.has_lead_to(self, path: [Bead]) -> Bool {
  any lead in @leads { lead.is_prefix_of(path) }
}

// This falls with each step forward, which is why a search always ends.
pub spec fn Groom.work_left(self, pattern: Pattern) -> Int {
  claim result >= 0

  @leads.sum(lead => most_leads(pattern, @name.size - lead.size))
}

// The most leads that can grow from one that's this many letters short, counting that one too.
spec fn most_leads(pattern: Pattern, letters_left: Int) -> Int {
  claim result >= 1

  if letters_left <= 0 {
    1
  } else {
    1 + pattern.bead_count() * most_leads(pattern, letters_left - 1)
  }
}

// Takes the step to `next_bead`, which turns out to have `letter` on it.
pub fn Groom.step(edit self, pattern: Pattern, letter: u8) -> Step {
  proved require @next_bead() is not none and @stays_on(pattern)
  claim never panics
  claim @stays_on(pattern)
  claim old @next_bead() == result.bead
  claim @name == old @name and result.trail == @trail

  // He learns the letter of the bead that he steps to, and no other.
  claim every other, known in @seen {
    (old @seen).get(other) == known or (other == result.bead and known == letter)
  }

  // Whatever the design is, so long as he's told the truth about it, he isn't misled, and he never
  // drops the last lead to a copy of the name.
  claim every letters: List<u8> {
    if letters.get(result.bead) == letter and (old self).is_right_about(pattern, letters) {
      @is_right_about(pattern, letters)
    }
  }

  claim every letters: List<u8> {
    every path: Trail {
      if letters.get(result.bead) == letter
          and (old self).is_right_about(pattern, letters)
          and spells(pattern, letters, path, @name)
          and (old self).has_lead_to(path) {
        @has_found_name() or @has_lead_to(path)
      }
    }
  }

  // He reads the next bead of his round just when he has no trail.
  claim every round: List<Bead> {
    every read: Int {
      if (old self).keeps_to(round, read) {
        if old @trail.is_empty() {
          result.move == :scan and round.get(read) == result.bead and @keeps_to(round, read + 1)
        } else {
          result.move != :scan and @keeps_to(round, read)
        }
      }
    }
  }

  // Each step uses up some of his leads, or else shortens his trail.
  claim @work_left(pattern) < (old self).work_left(pattern)
    or (@leads == old @leads and @trail.size < old @trail.size)

  bead = @next_bead() else panic("the groom's search is over")
  if @is_at_dead_end() {
    @trail.pop()
    return Step { move: :back_out, bead, trail: @trail }
  }

  lead = @leads.pop() else panic("he only moves forward along a lead")
  is_promising = letter == @name[lead.size - 1]
  @seen[bead] = letter
  if is_promising {
    @trail = lead
    if not @has_found_name() { @leads.append(leads_from(pattern, lead)) }
  }

  // If the lead that he has just used was the way to a copy, one of the new leads takes its place.
  prove every letters: List<u8> {
    every path: Trail {
      if letters.get(bead) == letter
          and spells(pattern, letters, path, @name)
          and (old self).has_lead_to(path)
          and not @has_found_name() {
        @has_lead_to(path)
      }
    }
  } by {
    prove if lead.is_prefix_of(path) { is_promising and @leads.has(lead + [path[lead.size]]) }
  }

  // The new leads are each a letter longer, so together they're less work than the one he used.
  prove @work_left(pattern) < (old self).work_left(pattern) by {
    spec each_one = most_leads(pattern, @name.size - lead.size - 1)
    spec added = @leads[(old @leads).size - 1..]
    prove added.sum(longer => most_leads(pattern, @name.size - longer.size))
      == added.size * each_one
    prove added.size * each_one <= pattern.bead_count() * each_one
  }

  @drop_ruled_out_leads()
  move: Move = if lead.size == 1 { :scan } else if is_promising { :follow } else { :peek }
  Step { move, bead, trail: @trail }
}

fn Groom.drop_ruled_out_leads(edit self) {
  proved require every lead in @leads { lead.size <= @name.size }
  claim never panics
  claim identical(self, Groom { ..old self, leads: @leads })
  claim every pattern: Pattern { @work_left(pattern) <= (old self).work_left(pattern) }
  claim every lead in @leads { (old @leads).has(lead) }
  claim every lead in old @leads { is_ruled_out(@name, @seen, lead) or @leads.has(lead) }
  claim every round: List<Bead> {
    every read: Int {
      if (old self).keeps_to(round, read) { @keeps_to(round, read) }
    }
  }

  @leads.retain(lead => not is_ruled_out(@name, @seen, lead))

  // None of the rest of his round is dropped, so those leads stay where they are.
  prove every round: List<Bead> {
    every read: Int {
      if (old self).keeps_to(round, read) { @keeps_to(round, read) }
    }
  } by {
    if (old self).keeps_to(round, read) {
      spec unread = (old @leads)[..round.size - read]
      spec others = (old @leads)[round.size - read..]
      spec kept = others.filter(lead => not is_ruled_out(@name, @seen, lead))
      prove old @leads == unread + others
      prove unread.filter(lead => not is_ruled_out(@name, @seen, lead)) == unread
      prove @leads == unread + kept
      prove every lead in kept { 1 < lead.size <= @trail.size + 1 and lead[0] == @trail[0] }
    }
  }
}

// He tries the lowest bead first, so that one goes last.
fn leads_from(pattern: Pattern, trail: [Bead]) -> List<Trail> {
  proved require trail.size >= 1 and trail[trail.size - 1] < pattern.bead_count()
  claim never panics
  claim result.size <= pattern.bead_count()
  claim every lead in result {
    lead.size == trail.size + 1
      and lead[..trail.size] == trail
      and pattern.joins(trail[trail.size - 1], lead[trail.size])
      and not trail.has(lead[trail.size])
  }

  claim every bead: Bead {
    if pattern.joins(trail[trail.size - 1], bead) and not trail.has(bead) {
      result.has(trail + [bead])
    }
  }

  var leads = List<Trail>()
  for bead in reverse pattern.neighbors[trail[trail.size - 1]] {
    if not trail.has(bead) { leads.push(trail + [bead]) }
  }

  leads
}

// He doesn't leave his trail for a letter that he remembers is wrong. He does walk all of his
// round.
fn is_ruled_out(name: [u8], seen: Map<Bead, u8>, lead: [Bead]) -> Bool {
  lead.size > 1 and seen.get(lead[lead.size - 1]) is some(letter) and letter != name[lead.size - 1]
}
