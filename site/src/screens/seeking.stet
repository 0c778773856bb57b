// The screen on which a person, and not the computer, looks for the name.
import ../board { Board }
import ../hand
import ../parts { BeadButton, NameTiles }
import ../pattern { Bead }
import ../picture
import ../puzzle { Puzzle }
import ../studio
import ../tapping { Miss }
import ../trails { Trail }

pub view Seeking(puzzle: Puzzle) {
  var trail = Trail()
  var taps: Size = 0
  var miss: Miss? = none
  var has_given_up = false
  live name = puzzle.design.name
  live letters = puzzle.design.letters()
  live is_over = @has_given_up or @trail.size == @name.size

  fn tap(bead: Bead) {
    if @is_over { return }
    @taps += 1
    @miss = none
    @trail = tapping.tap(@letters, @name, @trail, bead) catch reason {
      @miss = reason
      return
    }
  }

  <Board
    picture={
      if @is_over {
        picture.searched(puzzle, @taps * steps_per_tap)
      } else {
        picture.traced(puzzle, @trail, @taps * steps_per_tap)
      }
    }
  >
    if not @is_over {
      for bead, letter in @letters key bead {
        <BeadButton
          bead={bead}
          label="{hand.bead_label(bead)}: {Char(letter)}"
          on.press={tap(bead)}
        />
      }
    }
  </Board>
  <section class="panel">
    <p class="eyebrow">"Hidden in the Henna"</p>
    <h1>"Can you find {@name}?"</h1>
    <NameTiles name={@name} lit={@trail.size}/>
    <p class="prompt" role="status">
      if @has_given_up {
        "There it is, in gold."
      } else if @is_over {
        "You found it in {@taps} taps!"
      } else {
        {hint(@name, @trail.size, @miss)}
      }
    </p>
    <p>
      "It’s on the hand just once. Letters join along a vine, in either direction, and across the "
      "dots where vines touch. Tap your last letter again to back out."
    </p>
    <div class="row">
      if @is_over {
        <button on.click={studio.show(:watching(puzzle))}>"Watch the groom search"</button>
      } else {
        <button on.click={@has_given_up = true}>"Show me where"</button>
      }
      <button class.primary={@is_over} on.click={studio.go_home()}>
        "Hide a name of your own"
      </button>
    </div>
  </section>
}

// A person reads many letters for each one that they tap, so the henna darkens faster.
const steps_per_tap = 25

fn hint(name: Str, traced: Int, miss: Miss?) -> Text {
  wanted = Char(name[traced])
  match miss {
    some(:wrong_letter) => "Not that one. You need {wanted} next."
    some(:out_of_reach) => "That {wanted} doesn’t join your last letter."
    none => if traced == 0 { "Tap any {wanted} to start." } else { "Now find {wanted} beside it." }
  }
}
