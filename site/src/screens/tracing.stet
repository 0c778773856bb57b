// The screen on which the player chooses the path that the name will take.
import icons { Icon }
import ../board { Board }
import ../hand
import ../hiding
import ../name { Name }
import ../parts { BeadButton, NameTiles }
import ../pattern { Bead }
import ../picture
import ../studio
import ../trails { Trail }
import ./rules_dialog { RulesLink }

pub view Tracing(name: Name) {
  var route = Trail()
  live offered = hiding.next_beads(name, @route)
  live letter = Char(name[@route.size])

  fn add(bead: Bead) {
    if not @offered.has(bead) { return }
    if @route.size + 1 < name.size {
      @route.push(bead)
    } else {
      studio.hide_along(name, @route + [bead])
    }
  }

  <Board picture={picture.sketch(name, @route, @offered)}>
    for bead in @offered {
      <BeadButton bead={bead} label={hand.bead_label(bead)} on.press={add(bead)}/>
    }
  </Board>
  <section class="panel">
    <p class="eyebrow">"Step 1 of 3"</p>
    <h1>"Choose a hiding place"</h1>
    <NameTiles name={name} lit={@route.size}/>
    <p class="prompt" role="status">
      if @route.is_empty() {
        "Pick a glowing bead for the {@letter}."
      } else {
        "Now pick a glowing bead beside it for the {@letter}."
      }
    </p>
    <p>
      "The name can run either way along a vine, and has to cross the dots between two vines at "
      "least once. Beads only glow if real words can finish it from there."
    </p>
    if studio.design_for(name) is some(design) and design.bare_count() < hand.vine_count {
      <p>"Your words will come back, apart from any that are in the name’s way."</p>
    }
    <div class="muted">
      "The groom will start from each fingertip and from the wrist, so no corner is safe from all "
      "six searches. "
      <RulesLink/>
    </div>
    <div class="row">
      <button class="primary" on.click={studio.hide_anywhere(name)}>
        <Icon name={icons.dices}/>"Choose for me"
      </button>
      <button disabled={@route.is_empty()} on.click={@route.pop()}>
        <Icon name={icons.delete}/>"Take one back"
      </button>
      <button class="ghost" on.click={studio.stop_tracing(name)}>"Cancel"</button>
    </div>
  </section>
}
