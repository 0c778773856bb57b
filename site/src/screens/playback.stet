// Plays back the groom's steps, and has the pieces that show them. Each screen sets those out in
// its own order, and says what happens at the end.
import icons { Icon }
import ../board { Board }
import ../detours { Detour }
import ../groom { Step }
import ../hand
import ../parts { NameTiles }
import ../picture
import ../puzzle { Puzzle }
import ../replay

pub type Stretch = all_searches | one_detour(Detour)

table Pace | label: Str | step_time: Duration {
  slow     | "Slow"     | 400ms
  brisk    | "Brisk"    | 90ms
  flying   | "Flying"   | 16ms
}

// He stays this long where there's something to take in.
pub const lingering_time = 1200ms

// The choice carries over from one playback to the next.
var pace = Pace.brisk

// Moves through a stretch by itself, and stops on its last step. `played` counts from the start of
// the first search, whichever stretch this is.
pub helper playhead(puzzle: Puzzle, stretch: Stretch) {
  pub live attempts = puzzle.attempts()
  pub live total = Size(replay.total_steps(@attempts))

  pub live first: Size = match stretch {
    :all_searches => 0
    :one_detour(detour) => replay.played_at(@attempts, detour)
  }

  pub live last: Size = match stretch {
    :all_searches => @total
    :one_detour(detour) => @first + detour.beads.size
  }

  pub var played: Size = @first
  pub var is_paused = false
  pub live is_at_end = @played >= @last

  // These are just the steps of the search that he's on.
  pub live steps = replay.current_steps(@attempts, @played)

  // He lingers on the name after each search, and at the start of a detour, which may be brief.
  live is_lingering = match stretch {
    :all_searches => @steps.last()?.trail.size == puzzle.path.size
    :one_detour(_) => @played == @first
  }

  task play {
    run while not @is_paused and not @is_at_end

    loop {
      await sleep(if @is_lingering { lingering_time } else { @pace.step_time })
      @played = min(@played + 1, @last)
    }
  }

  pub fn toggle_pause() { @is_paused = not @is_paused }

  pub fn pause_at(step: Size) {
    @played = step
    @is_paused = true
  }

  pub fn skip_to_end() { @played = @last }
}

// The hand as he knows it, with him on it. Once he has finished, it shows the name in his place.
pub view SearchedHand(puzzle: Puzzle, playing: playhead, has_finished: Bool = false) {
  <Board
    picture={
      if has_finished {
        picture.searched(puzzle, playing.played)
      } else {
        picture.searching(puzzle, playing.steps, playing.played)
      }
    }
  >
    if not has_finished {
      <Groom bead={playing.steps.last()?.bead else hand.starts[0].round[0]}/>
    }
  </Board>
}

// The letters that he has traced, and what he's doing.
pub view Narration(name: Str, playing: playhead, has_finished: Bool = false) {
  <NameTiles name={name} lit={playing.steps.last()?.trail.size else 0}/>
  <p class="prompt">
    if has_finished {
      "The darker the henna, the deeper the love."
    } else {
      {narrate(name, playing.steps.last())}
    }
  </p>
}

fn narrate(name: Str, latest: Step?) -> Text {
  step = latest else return "He knows the name, and nothing else."
  traced = name[..step.trail.size]
  if traced == name { return "Found it! Now he forgets, and starts again." }
  if step.move == :back_out { return "A dead end. He backs out." }
  if traced.is_empty() {
    "He reads on, looking for {name[..1]}."
  } else {
    "He’s following {traced}…"
  }
}

pub view Slider(playing: playhead) {
  <input
    type="range"
    aria-label="Steps played"
    min={playing.first}
    max={playing.last}
    value={playing.played}
    on.input={playing.pause_at(value)}
  />
}

pub view Controls(playing: playhead, on.skip) {
  <div class="controls">
    <button
      class="icon"
      aria-label={if playing.is_paused { "Play" } else { "Pause" }}
      on.click={playing.toggle_pause()}
    >
      <Icon name={if playing.is_paused { icons.play } else { icons.pause }}/>
    </button>
    <div class="segmented" role="group" aria-label="Pace">
      for choice in Pace.all {
        <button aria-pressed={choice == @pace} on.click={@pace = choice}>{choice.label}</button>
      }
    </div>
    <button
      class="icon"
      aria-label="Skip to the end"
      data-tip="Skip to the end"
      on.click={on.skip()}
    >
      <Icon name={icons.skip_forward}/>
    </button>
  </div>
}

// A ring round the bead that he's on, under a wedding turban.
view Groom(bead: Size) {
  <g
    class="groom"
    aria-hidden="true"
    style.translate="{hand.points[bead].x.round()}px {hand.points[bead].y.round()}px"
  >
    <circle r="23"/>
    <path
      class="turban"
      d="M-26 -8C-36 -34 -14 -50 0 -50S36 -34 26 -8Q14 -14 0 -24Q-14 -14 -26 -8Z"
    />
    <path
      class="folds"
      d="M0 -24Q12 -32 20 -41M0 -24Q-12 -32 -20 -41M12 -17Q22 -22 28 -28M-12 -17Q-22 -22 -28 -28"
    />
    <path class="plume" d="M0 -32C-10 -48 -4 -66 12 -72C8 -60 10 -46 0 -32Z"/>
    <circle class="jewel" cy="-31" r="5"/>
  </g>
}
