// The screen on which the groom makes his six searches, and then offers the report.
import icons { Icon }
import ../puzzle { Puzzle }
import ../studio
import ./playback { Controls, Narration, SearchedHand, Slider, playhead }
import ./report { Report }
import ./result { Result }
import ./scoreboard { Scoreboard }

// Whose design he's searching. Only the player's own has a result, and can be changed.
pub table Owner | eyebrow: Str          | leave_label: Str {
  player        | "Step 3 of 3"         | "Back to the design"
  someone_else  | "Hidden in the Henna" | "Hide a name of your own"
}

pub view Hunt(puzzle: Puzzle, owner: Owner) {
  live playing = playhead(puzzle, :all_searches)
  var is_reporting = false

  fn close_report() {
    @is_reporting = false
    Window.focus("open-report")
  }

  if @is_reporting {
    <Report
      puzzle={puzzle}
      can_change={owner == :player}
      on.change={studio.show(:designing(value))}
      on.close={close_report()}
    >
      <LeaveButton owner={owner} is_primary={true}/>
    </Report>
  } else {
    <Searches puzzle={puzzle} owner={owner} playing={@playing} on.report={@is_reporting = true}/>
  }
}

view Searches(puzzle: Puzzle, owner: Owner, playing: playhead, on.report) {
  live has_finished = playing.is_at_end

  <SearchedHand puzzle={puzzle} playing={playing} has_finished={@has_finished}/>
  <section class="panel hunt">
    <p class="eyebrow">{owner.eyebrow}</p>
    <h1 aria-live="polite">
      if @has_finished { "He found {puzzle.design.name}" } else { "The groom is searching" }
    </h1>
    <Narration name={puzzle.design.name} playing={playing} has_finished={@has_finished}/>
    <Slider playing={playing}/>
    if not @has_finished {
      <Controls playing={playing} on.skip={playing.skip_to_end()}/>
    }
    <Scoreboard attempts={playing.attempts} played={playing.played}/>
    if @has_finished {
      if owner == :player { <Result finished={puzzle}/> }
      <button id="open-report" on.click={on.report()}>
        <Icon name={icons.footprints}/>"Where he lost his time"
      </button>
    }
    <LeaveButton owner={owner} is_primary={@has_finished}/>
  </section>
}

view LeaveButton(owner: Owner, is_primary: Bool) {
  fn leave() {
    match owner {
      :player => studio.show(:designing(none))
      :someone_else => studio.go_home()
    }
  }

  <button class.primary={is_primary} on.click={leave()}>{owner.leave_label}</button>
}
