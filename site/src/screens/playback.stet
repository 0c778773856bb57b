// The pieces for playing back the groom's steps, whether all of them or one detour.
import icons { Icon }
import ../groom { Step }
import ../hand

table Pace | label: Str | step_time: Duration {
  slow     | "Slow"     | 400ms
  brisk    | "Brisk"    | 90ms
  flying   | "Flying"   | 16ms
}

// He stays this long where there's something to take in, such as on the name.
pub const lingering_time = 1200ms

var pace = Pace.brisk
pub live step_time = @pace.step_time

pub fn narrate(name: Str, latest: Step?) -> Text {
  step = latest else return "He knows the name, and nothing else."
  traced = name[..step.trail.size]
  if traced == name { return "Found it! Now he forgets, and starts again." }
  if step.move == :back_out { return "A dead end. He backs out." }
  if traced.is_empty() {
    "He reads on, looking for {name[..1]}."
  } else {
    "He’s following {traced}…"
  }
}

pub view Controls(edit is_paused: Bool, on.skip) {
  <div class="controls">
    <button
      class="icon"
      aria-label={if @is_paused { "Play" } else { "Pause" }}
      on.click={@is_paused = not @is_paused}
    >
      <Icon name={if @is_paused { icons.play } else { icons.pause }}/>
    </button>
    <div class="segmented" role="group" aria-label="Pace">
      for choice in Pace.all {
        <button aria-pressed={choice == @pace} on.click={@pace = choice}>{choice.label}</button>
      }
    </div>
    <button
      class="icon"
      aria-label="Skip to the end"
      data-tip="Skip to the end"
      on.click={on.skip()}
    >
      <Icon name={icons.skip_forward}/>
    </button>
  </div>
}

// A ring round the bead that he's on, under a wedding turban.
pub view Groom(bead: Size) {
  <g
    class="groom"
    aria-hidden="true"
    style.translate="{hand.points[bead].x.round()}px {hand.points[bead].y.round()}px"
  >
    <circle r="23"/>
    <path
      class="turban"
      d="M-26 -8C-36 -34 -14 -50 0 -50S36 -34 26 -8Q14 -14 0 -24Q-14 -14 -26 -8Z"
    />
    <path
      class="folds"
      d="M0 -24Q12 -32 20 -41M0 -24Q-12 -32 -20 -41M12 -17Q22 -22 28 -28M-12 -17Q-22 -22 -28 -28"
    />
    <path class="plume" d="M0 -32C-10 -48 -4 -66 12 -72C8 -60 10 -46 0 -32Z"/>
    <circle class="jewel" cy="-31" r="5"/>
  </g>
}
