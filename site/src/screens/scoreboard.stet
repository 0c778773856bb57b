// The score, and a bar for each of the groom's starting points.
import ../hand
import ../replay { Progress }
import ../search { Attempt }

pub view Scoreboard(attempts: [Attempt], played: Size) {
  live longest = attempts.map(attempt => attempt.steps.size).max() else 1

  <p class="score">
    <strong>{replay.score_so_far(attempts, played).with_commas()}</strong>
    <span>"steps lost to the decoys"</span>
  </p>
  <ol class="attempts">
    for i, progress in replay.progress(attempts, played) key i {
      <Row
        label={hand.starts[i].label}
        attempt={attempts[i]}
        progress={progress}
        longest={@longest}
      />
    }
  </ol>
  <div class="legend">
    <p class="key"><i class="is-par"></i>"Steps with no decoys"</p>
    <p class="key"><i class="is-cost"></i>"Extra steps"</p>
  </div>
}

view Row(label: Str, attempt: Attempt, progress: Progress, longest: Int) {
  live needed = min(progress.taken, attempt.par)

  <li class.is-waiting={progress.taken == 0}>
    <span>{label}</span>
    <span class="meter" aria-hidden="true">
      <i class="is-par" style.width="{percent(@needed, longest)}%"></i>
      <i class="is-cost" style.width="{percent(progress.taken - @needed, longest)}%"></i>
    </span>
    <span class="taken">{progress.taken.with_noun("step", "steps")}</span>
    <strong class="cost">
      if progress.is_over { "+{attempt.cost()}" }
    </strong>
  </li>
}

fn percent(part: Int, whole: Int) -> F64 { (100.0 * F64(part) / F64(whole)).round_to(1) }
