// The groom's searches, played back one after another.
import ./detours { Detour }
import ./groom { Step }
import ./puzzle { Puzzle }
import ./search { Attempt }

// How far one attempt has got.
pub data Progress { taken: Size, is_over: Bool }

pub fn total_steps(attempts: [Attempt]) -> Int {
  claim result == steps_before(attempts, attempts.size)

  attempts.sum(attempt => attempt.steps.size)
}

// How many steps are played before the attempt at this position begins.
spec fn steps_before(attempts: [Attempt], position: Int) -> Int {
  require 0 <= position <= attempts.size

  attempts[..position].sum(attempt => attempt.steps.size)
}

// Each attempt's progress, once `played` steps have been shown in all.
pub fn progress(attempts: [Attempt], played: Size) -> List<Progress> {
  claim result.size == attempts.size
  claim result.sum(part => part.taken) == min(played, attempts.sum(attempt => attempt.steps.size))
  claim every i, part in result { part.is_over == (part.taken == attempts[i].steps.size) }

  // They play in turn, so one doesn't begin until those before it are over.
  claim every i, part in result {
    part.taken == min(max(played - steps_before(attempts, i), 0), attempts[i].steps.size)
  }

  var parts = List<Progress>(), left = played
  for attempt in attempts {
    taken = min(left, attempt.steps.size)
    parts.push(Progress { taken, is_over: taken == attempt.steps.size })
    left -= taken
  }

  parts
}

// The steps so far of the attempt that's on show. One that has just ended is still on show.
pub fn current_steps(attempts: [Attempt], played: Size) -> List<Step> {
  claim if played == 0 { result.is_empty() }
  claim every i, attempt in attempts {
    if steps_before(attempts, i) < played <= steps_before(attempts, i + 1) {
      result == attempt.steps[..played - steps_before(attempts, i)]
    }
  }

  parts = progress(attempts, played)
  current = parts.find_last_where(part => part.taken > 0) else return []
  attempts[current].steps[..parts[current].taken]
}

// The score counts only the attempts that are over, so that it doesn't give away the rest.
pub fn score_so_far(attempts: [Attempt], played: Size) -> Int {
  claim if played >= total_steps(attempts) { result == search.score(attempts) }
  claim if every attempt in attempts { attempt.steps.size > 0 } {
    every i in 0..attempts.size {
      if steps_before(attempts, i) <= played < steps_before(attempts, i + 1) {
        result == search.score(attempts[..i])
      }
    }
  }

  parts = progress(attempts, played)
  prove every i in 0..attempts.size {
    if (every attempt in attempts { attempt.steps.size > 0 })
        and steps_before(attempts, i) <= played < steps_before(attempts, i + 1) {
      parts.count(part => part.is_over) == i
    }
  } by {
    prove every k in 0..i { steps_before(attempts, k + 1) <= steps_before(attempts, i) }
    prove every k in i..attempts.size {
      steps_before(attempts, i + 1) <= steps_before(attempts, k + 1)
    }

    prove every k, part in parts { part.is_over == (k < i) }
    prove every n in 0..=parts.size { parts[..n].count(part => part.is_over) == min(n, i) }
  }

  search.score(attempts[..parts.count(part => part.is_over)])
}

// The screen ends on the very score that's compared with Auntie's, and with the saved best.
pub proof fn ends_on_the_score(puzzle: Puzzle, played: Size) {
  require played >= total_steps(puzzle.attempts())

  claim score_so_far(puzzle.attempts(), played) == puzzle.score()
}

// How many steps have been played once he has read the detour's first letter.
pub fn played_at(attempts: [Attempt], detour: Detour) -> Size {
  Size(total_steps(attempts[..detour.search]) + detour.opening + 1)
}

// How dark the henna is after so many steps, from 0 toward 1.
pub fn stain(steps: Size) -> F64 { 1.0 - (F64(steps) / -600.0).exp() }
