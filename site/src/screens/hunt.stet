// The screen on which the groom searches. Its children are shown once he has finished.
import icons { Icon }
import ../board { Board }
import ../groom { Step }
import ../hand
import ../parts { NameTiles }
import ../picture
import ../puzzle { Puzzle }
import ../replay
import ./report { Report }
import ./scoreboard { Scoreboard }

table Pace | label: Str | step_time: Duration {
  slow     | "Slow"     | 400ms
  brisk    | "Brisk"    | 90ms
  flying   | "Flying"   | 16ms
}

// He stays on the name for this long, before he starts again from the next place.
const time_on_name = 1200ms

var pace = Pace.brisk

pub view Hunt(puzzle: Puzzle, eyebrow: Str, leave_label: Str, on.leave, children: view()) {
  var played: Size = 0
  var is_reporting = false

  fn close_report() {
    @is_reporting = false
    Window.focus("open-report")
  }

  if @is_reporting {
    <Report puzzle={puzzle} on.close={close_report()}>
      <button class="primary" on.click={on.leave()}>{leave_label}</button>
    </Report>
  } else {
    <Searches puzzle={puzzle} eyebrow={eyebrow} played={edit @played}>
      view after(is_over) {
        if is_over {
          children()
          <button id="open-report" on.click={@is_reporting = true}>
            <Icon name={icons.footprints}/>"Where he lost his time"
          </button>
        }
        <button class.primary={is_over} on.click={on.leave()}>{leave_label}</button>
      }
    </Searches>
  }
}

view Searches(puzzle: Puzzle, eyebrow: Str, edit played: Size, after: view(Bool)) {
  var is_paused = false
  live attempts = puzzle.attempts()
  live total = Size(replay.total_steps(@attempts))
  live steps = replay.current_steps(@attempts, @played)
  live is_over = @played >= @total
  live is_on_name = @steps.last()?.trail.size == puzzle.path.size

  task play {
    run while not @is_paused and not @is_over

    loop {
      await sleep(if @is_on_name { time_on_name } else { @pace.step_time })
      @played = min(@played + 1, @total)
    }
  }

  <Board
    picture={
      if @is_over {
        picture.searched(puzzle, @played)
      } else {
        picture.searching(puzzle, @steps, @played)
      }
    }
  >
    if not @is_over {
      <Groom bead={@steps.last()?.bead else hand.starts[0].round[0]}/>
    }
  </Board>
  <section class="panel hunt">
    <p class="eyebrow">{eyebrow}</p>
    <h1 aria-live="polite">
      if @is_over { "He found {puzzle.design.name}" } else { "The groom is searching" }
    </h1>
    <NameTiles name={puzzle.design.name} lit={@steps.last()?.trail.size else 0}/>
    <p class="prompt">
      if @is_over {
        "The darker the henna, the deeper the love."
      } else {
        {narrate(puzzle.design.name, @steps.last())}
      }
    </p>
    <input
      type="range"
      aria-label="Steps played"
      min="0"
      max={@total}
      value={edit @played}
      on.input={@is_paused = true}
    />
    if not @is_over {
      <Controls is_paused={edit @is_paused} on.skip={@played = @total}/>
    }
    <Scoreboard attempts={@attempts} played={@played}/>
    after(@is_over)
  </section>
}

fn narrate(name: Str, latest: Step?) -> Text {
  step = latest else return "He knows the name, and nothing else."
  traced = name[..step.trail.size]
  if traced == name { return "Found it! Now he forgets, and starts again." }
  if step.move == :back_out { return "A dead end. He backs out." }
  if traced.is_empty() {
    "He reads on, looking for {name[..1]}."
  } else {
    "He’s following {traced}…"
  }
}

view Controls(edit is_paused: Bool, on.skip) {
  <div class="controls">
    <button
      class="icon"
      aria-label={if @is_paused { "Play" } else { "Pause" }}
      on.click={@is_paused = not @is_paused}
    >
      <Icon name={if @is_paused { icons.play } else { icons.pause }}/>
    </button>
    <div class="segmented" role="group" aria-label="Pace">
      for choice in Pace.all {
        <button aria-pressed={choice == @pace} on.click={@pace = choice}>{choice.label}</button>
      }
    </div>
    <button
      class="icon"
      aria-label="Skip to the end"
      data-tip="Skip to the end"
      on.click={on.skip()}
    >
      <Icon name={icons.skip_forward}/>
    </button>
  </div>
}

// A ring round the bead that he's on, under a wedding turban.
view Groom(bead: Size) {
  <g
    class="groom"
    aria-hidden="true"
    style.translate="{hand.points[bead].x.round()}px {hand.points[bead].y.round()}px"
  >
    <circle r="23"/>
    <path
      class="turban"
      d="M-26 -8C-36 -34 -14 -50 0 -50S36 -34 26 -8Q14 -14 0 -24Q-14 -14 -26 -8Z"
    />
    <path
      class="folds"
      d="M0 -24Q12 -32 20 -41M0 -24Q-12 -32 -20 -41M12 -17Q22 -22 28 -28M-12 -17Q-22 -22 -28 -28"
    />
    <path class="plume" d="M0 -32C-10 -48 -4 -66 12 -72C8 -60 10 -46 0 -32Z"/>
    <circle class="jewel" cy="-31" r="5"/>
  </g>
}
