// The screen on which the groom searches. Its children are shown once he has finished.
import icons { Icon }
import ../board { Board }
import ../hand
import ../parts { NameTiles }
import ../pattern { Vine }
import ../picture
import ../puzzle { Puzzle }
import ../replay
import ./playback { Controls, Groom, narrate }
import ./report { Report }
import ./scoreboard { Scoreboard }

// `on.leave` is given the vine that the player wants to change, if there is one.
pub view Hunt(
  puzzle: Puzzle,
  eyebrow: Str,
  leave_label: Str,
  can_change: Bool = false,
  on.leave: Vine?,
  children: view(),
) {
  var played: Size = 0
  var is_reporting = false

  fn close_report() {
    @is_reporting = false
    Window.focus("open-report")
  }

  if @is_reporting {
    <Report
      puzzle={puzzle}
      can_change={can_change}
      on.change={on.leave(value)}
      on.close={close_report()}
    >
      <button class="primary" on.click={on.leave(none)}>{leave_label}</button>
    </Report>
  } else {
    <Searches puzzle={puzzle} eyebrow={eyebrow} played={edit @played}>
      view after(is_over) {
        if is_over {
          children()
          <button id="open-report" on.click={@is_reporting = true}>
            <Icon name={icons.footprints}/>"Where he lost his time"
          </button>
        }
        <button class.primary={is_over} on.click={on.leave(none)}>{leave_label}</button>
      }
    </Searches>
  }
}

view Searches(puzzle: Puzzle, eyebrow: Str, edit played: Size, after: view(Bool)) {
  var is_paused = false
  live attempts = puzzle.attempts()
  live total = Size(replay.total_steps(@attempts))
  live steps = replay.current_steps(@attempts, @played)
  live is_over = @played >= @total
  live is_on_name = @steps.last()?.trail.size == puzzle.path.size

  task play {
    run while not @is_paused and not @is_over

    loop {
      await sleep(if @is_on_name { playback.lingering_time } else { playback.step_time })
      @played = min(@played + 1, @total)
    }
  }

  <Board
    picture={
      if @is_over {
        picture.searched(puzzle, @played)
      } else {
        picture.searching(puzzle, @steps, @played)
      }
    }
  >
    if not @is_over {
      <Groom bead={@steps.last()?.bead else hand.starts[0].round[0]}/>
    }
  </Board>
  <section class="panel hunt">
    <p class="eyebrow">{eyebrow}</p>
    <h1 aria-live="polite">
      if @is_over { "He found {puzzle.design.name}" } else { "The groom is searching" }
    </h1>
    <NameTiles name={puzzle.design.name} lit={@steps.last()?.trail.size else 0}/>
    <p class="prompt">
      if @is_over {
        "The darker the henna, the deeper the love."
      } else {
        {narrate(puzzle.design.name, @steps.last())}
      }
    </p>
    <input
      type="range"
      aria-label="Steps played"
      min="0"
      max={@total}
      value={edit @played}
      on.input={@is_paused = true}
    />
    if not @is_over {
      <Controls is_paused={edit @is_paused} on.skip={@played = @total}/>
    }
    <Scoreboard attempts={@attempts} played={@played}/>
    after(@is_over)
  </section>
}
