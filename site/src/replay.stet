// The groom's searches, played back one after another.
import ./groom { Step }
import ./search { Attempt }

// How far one attempt has got.
pub data Progress { taken: Size, is_over: Bool }

pub fn total_steps(attempts: [Attempt]) -> Int { attempts.sum(attempt => attempt.steps.size) }

// Each attempt's progress, once `played` steps have been shown in all.
pub fn progress(attempts: [Attempt], played: Size) -> List<Progress> {
  claim result.size == attempts.size
  claim result.sum(part => part.taken) == min(played, attempts.sum(attempt => attempt.steps.size))
  claim every i, part in result { part.is_over == (part.taken == attempts[i].steps.size) }

  var parts = List<Progress>(), left = played
  for attempt in attempts {
    taken = min(left, attempt.steps.size)
    parts.push(Progress { taken, is_over: taken == attempt.steps.size })
    left -= taken
  }

  parts
}

// The steps so far of the attempt that's on show. One that has just ended is still on show.
pub fn current_steps(attempts: [Attempt], played: Size) -> List<Step> {
  parts = progress(attempts, played)
  current = parts.find_last_where(part => part.taken > 0) else return []
  attempts[current].steps[..parts[current].taken]
}

// The score counts only the attempts that are over, so that it doesn't give away the rest.
pub fn score_so_far(attempts: [Attempt], played: Size) -> Int {
  search.score(attempts[..progress(attempts, played).count(part => part.is_over)])
}

// How dark the henna is after so many steps, from 0 toward 1.
pub fn stain(steps: Size) -> F64 { 1.0 - (F64(steps) / -600.0).exp() }
