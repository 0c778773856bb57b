// Plays one detour again, from the step that reads the name's first letter.
import ../board { Board }
import ../detours { Detour }
import ../hand
import ../parts { NameTiles }
import ../picture
import ../puzzle { Puzzle }
import ../replay
import ./playback { Controls, Groom, narrate }

pub view DetourReplay(puzzle: Puzzle, word: Str, detour: Detour, on.end) {
  live attempts = puzzle.attempts()
  live first = replay.played_at(@attempts, detour)
  live last = Size(@first + detour.beads.size)
  var played: Size = @first
  var is_paused = false
  live steps = replay.current_steps(@attempts, @played)

  // A detour can be over in a blink, so he lingers at each end of it.
  task play {
    run while not @is_paused

    while @played < @last {
      await sleep(if @played == @first { playback.lingering_time } else { playback.step_time })
      @played = min(@played + 1, @last)
    }

    await sleep(playback.lingering_time)
    await on.end()
  }

  <Board picture={picture.searching(puzzle, @steps, @played)}>
    <Groom bead={@steps.last()?.bead else detour.start}/>
  </Board>
  <section class="panel hunt">
    <h1 tabindex="-1" autofocus>"{word}’s longest detour"</h1>
    <p class="whereabouts">
      "Step {@played.with_commas()} of {replay.total_steps(@attempts).with_commas()}, in the "
      "search from the {hand.starts[detour.search].label.lower_ascii()}"
    </p>
    <Controls is_paused={edit @is_paused} on.skip={on.end()}/>
    <input
      type="range"
      aria-label="Steps played"
      min={@first}
      max={@last}
      value={edit @played}
      on.input={@is_paused = true}
    />
    <NameTiles name={puzzle.design.name} lit={@steps.last()?.trail.size else 0}/>
    <p class="prompt">{narrate(puzzle.design.name, @steps.last())}</p>
  </section>
}
