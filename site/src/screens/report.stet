// The screen that says what each vine cost the groom, once he has finished.
import icons { Icon }
import ../board { Board }
import ../costs { VineCost, signed }
import ../hand
import ../parts { VineButton }
import ../pattern { Vine }
import ../picture
import ../puzzle { Puzzle }
import ./detour_replay { DetourReplay }
import ./rules_dialog { RulesLink }

// Its children are shown at the bottom.
pub view Report(puzzle: Puzzle, can_change: Bool, on.change: Vine, on.close, children: view()) {
  var vine: Vine? = none
  var is_watching = false
  live rows = costs.by_vine(puzzle)
  live score = puzzle.score()
  live picked = @rows.first_where(row => row.vine == @vine)
  live shown = picture.reported(puzzle, @rows, @vine)

  // On a phone, the list is too far below the hand for both to be seen.
  task show_the_hand {
    restart on @vine, @is_watching

    Window.scroll_to("screen")
  }

  fn stop_watching() {
    @is_watching = false
    Window.focus("watch")
  }

  if @is_watching and @picked is some(row) and row.longest_detour() is some(detour) {
    <DetourReplay puzzle={puzzle} word={row.word} detour={detour} on.end={stop_watching()}/>
    return
  }

  <Board picture={@shown} selected={@vine}>
    for row in @rows key row.vine {
      <VineButton
        vine={row.vine}
        label="{row.word}, {signed(row.cost)}"
        is_selected={row.vine == @vine}
        on.press={@vine = row.vine}
      />
    }
  </Board>
  <section class="panel report">
    <h1 tabindex="-1" autofocus>"Where he lost his time"</h1>
    <div class="picked">
      <div role="status">
        if @picked is some(row) {
          <Summary row={row}/>
        } else {
          <p>
            <strong>"The thicker and darker a vine, the more it cost him."</strong>
            " Pick one, in the list or on the hand, to see where its detours took him."
          </p>
        }
      </div>
      if @picked is some(row) {
        <div class="row">
          if not row.detours.is_empty() {
            <button id="watch" on.click={@is_watching = true}>
              <Icon name={icons.play}/>"Watch"
            </button>
          }
          if can_change {
            <button on.click={on.change(row.vine)}>
              <Icon name={icons.pencil}/>"Change {row.word}"
            </button>
          }
        </div>
      }
    </div>
    <ol class="costs" aria-label="What each vine cost him">
      for row in costs.ranked(@rows) key row.vine {
        <li>
          <button class="plain" aria-pressed={row.vine == @vine} on.click={@vine = row.vine}>
            <i class="swatch" data-shade={@shown.vine_shades[row.vine].name}></i>
            <span class="word">{row.word}</span> " " <strong>{signed(row.cost)}</strong>
          </button>
        </li>
      }
    </ol>
    <p class="score">
      <strong>{@score.with_commas()}</strong><span>"steps lost to the decoys"</span>
    </p>
    <div class="links">
      <button class="link" on.click={on.close()}>"Back to the result"</button>
      <RulesLink/>
    </div>
    children()
  </section>
}

view Summary(row: VineCost) {
  <h2>"{hand.curves[row.vine].label}: {row.word}, {signed(row.cost)}"</h2>
  if row.detours.is_empty() {
    <p>"No detour starts here."</p>
  } else {
    <div class="legend">
      <p class="key"><i class="is-opening"></i>"A detour began"</p>
      <p class="key"><i class="is-detour"></i>"He stepped here"</p>
    </div>
  }
}
