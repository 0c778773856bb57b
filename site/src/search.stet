// Sends the groom through a design, and works out what the decoys cost him.
import ./groom { Groom, Step }
import ./pattern { Bead, Pattern }
import ./trails { Trail, blank, spells }

part search_proofs

pub data Search { steps: List<Step>, found: Trail? }

// How many beads of his round he has read.
pub spec fn beads_read(steps: [Step]) -> Int { steps.count(step => step.move == :scan) }

// He reads on along his round whenever he has no trail, and only then.
pub spec fn reads_between_trails(steps: [Step]) -> Bool {
  every i, step in steps {
    (step.move == :scan) == (i == 0 or steps[i - 1].trail.is_empty())
  }
}

// This is the only place where the groom meets the letters, and he gets one for each step.
pub fn search(pattern: Pattern, letters: [u8], name: [u8], round: [Bead]) -> Search {
  require name.size >= 1 and letters.size == pattern.bead_count()
  require round.all(bead => bead < letters.size)
  claim terminates
  claim never panics

  // What he finds is the name, and he doesn't give up while a copy starts on his round.
  claim if result.found is some(path) { spells(pattern, letters, path, name) }
  claim every path: Trail {
    if spells(pattern, letters, path, name) and round.has(path[0]) { result.found is not none }
  }

  // His last step is the first on which he has traced the whole name.
  claim if result.found is some(path) { result.steps.last()?.trail == path }
  claim every i, step in result.steps {
    (step.trail.size == name.size) == (result.found is not none and i == result.steps.size - 1)
  }

  // He reads his round as far as the bead where he finds the name, and no copy starts before that.
  claim reads_between_trails(result.steps)
  claim if result.found is some(path) { round.get(beads_read(result.steps) - 1) == path[0] }
  claim every path: Trail {
    if spells(pattern, letters, path, name) and round.has(path[0]) {
      round[beads_read(result.steps) - 1..].has(path[0])
    }
  }

  var groom = Groom(name, round), steps = List<Step>()
  while groom.next_bead() is some(bead) {
    invariant groom.trail == (steps.last()?.trail else [])
    invariant every i in 0..steps.size - 1 { steps[i].trail.size < name.size }
    invariant groom.name == name and groom.is_right_about(pattern, letters)
    invariant every path: Trail {
      if spells(pattern, letters, path, name) and round.has(path[0]) {
        groom.has_found_name() or groom.has_lead_to(path)
      }
    }

    invariant groom.keeps_to(round, beads_read(steps)) and reads_between_trails(steps)
    invariant every path: Trail {
      if spells(pattern, letters, path, name) and round.has(path[0]) {
        round[max(beads_read(steps) - 1, 0)..].has(path[0])
      }
    }

    // He knows only the letters that he has inspected.
    invariant every known, _ in groom.seen {
      any step in steps { step.bead == known }
    }

    decreases (groom.work_left(pattern), groom.trail.size)

    steps.push(groom.step(pattern, letters[bead]))
  }

  Search { steps, found: if groom.has_found_name() { groom.trail } else { none } }
}

// A search from one starting point. `par` is the steps that he'd have taken with no decoys.
pub data Attempt { steps: List<Step>, par: Size }

pub fn Attempt.cost(self) -> Int { @steps.size - @par }

// One attempt for each round. He begins each of them knowing nothing.
pub fn attempts(
  pattern: Pattern,
  letters: [u8],
  name: [u8],
  path: [Bead],
  rounds: [List<Bead>],
) -> List<Attempt> {
  claim result.size == rounds.size
  claim every i, attempt in result {
    attempt.steps == search(pattern, letters, name, rounds[i]).steps
  }

  claim every i, attempt in result {
    attempt.par == search(pattern, without_decoys(letters, path), name, rounds[i]).steps.size
  }

  alone = without_decoys(letters, path)
  rounds.map(round => Attempt {
    steps: search(pattern, letters, name, round).steps,
    par: search(pattern, alone, name, round).steps.size,
  })
}

// The letters with the name left alone on its path.
pub fn without_decoys(letters: [u8], path: [Bead]) -> List<u8> {
  claim result.size == letters.size
  claim every bead, letter in result {
    letter == if path.has(bead) { letters[bead] } else { blank }
  }

  List.filled_by(letters.size, bead => if path.has(bead) { letters[bead] } else { blank })
}

pub fn score(attempts: [Attempt]) -> Int {
  claim result == attempts.sum(attempt => attempt.steps.size) - attempts.sum(attempt => attempt.par)

  attempts.sum(attempt => attempt.cost())
}
