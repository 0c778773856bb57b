// Plays one detour again, from the step that reads the name's first letter.
import ../detours { Detour }
import ../hand
import ../puzzle { Puzzle }
import ./playback { Controls, Narration, SearchedHand, Slider }

pub view DetourReplay(puzzle: Puzzle, word: Str, detour: Detour, on.end) {
  live playing = playback.playhead(puzzle, :one_detour(detour))

  // A detour has no result to stop on, so he lingers on its last step and then leaves.
  task leave_at_end {
    run while @playing.is_at_end and not @playing.is_paused

    await sleep(playback.lingering_time)
    await on.end()
  }

  <SearchedHand puzzle={puzzle} playing={@playing}/>
  <section class="panel hunt">
    <h1 tabindex="-1" autofocus>"{word}’s longest detour"</h1>
    <p class="whereabouts">
      "Step {@playing.played.with_commas()} of {@playing.total.with_commas()}, in the "
      "search from the {hand.starts[detour.search].label.lower_ascii()}"
    </p>
    <Controls playing={@playing} on.skip={on.end()}/>
    <Slider playing={@playing}/>
    <Narration name={puzzle.design.name} playing={@playing}/>
  </section>
}
