fn attempt_at(bead: Size, steps: Size, par: Size) -> Attempt {
  Attempt { steps: List.filled(steps, Step { move: :scan, bead, trail: [] }), par }
}

test "the attempts play in turn, and each is scored as it ends" {
  attempts = [attempt_at(7, 5, 2), attempt_at(8, 12, 2)]
  expect [0, 4, 5, 16, 17].map(played => score_so_far(attempts, Size(played))) == [0, 0, 3, 3, 13]
  expect current_steps(attempts, 0).is_empty()
  expect current_steps(attempts, 5) == attempts[0].steps
  expect current_steps(attempts, 6).map(step => step.bead) == [8]
}

expect stain(0) == 0.0 and stain(300) < stain(301) and stain(100_000) <= 1.0

type Length = Size where 1 <= it <= 5

test "each step is shown once, in order, and the score is that of the rows that are over" (
  lengths: [(Length, Length); 4],
) {
  attempts = List.filled_by(4, i => attempt_at(i, lengths[i].0, lengths[i].1))
  var played: Size = 0, score = 0
  for attempt in attempts {
    for taken in 1..=attempt.steps.size {
      expect score_so_far(attempts, played) == score
      played += 1
      expect current_steps(attempts, played) == attempt.steps[..taken]
    }

    score += attempt.steps.size - attempt.par
  }

  expect played == total_steps(attempts) and score_so_far(attempts, played) == score
}
