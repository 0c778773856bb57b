// The screen on which the player chooses the path that the name will take.
import icons { Icon }
import ../attention { Attention }
import ../board { Board }
import ../desk
import ../hand
import ../glowing
import ../name { Name }
import ../parts { BeadButton, NameTiles }
import ../pattern { Bead }
import ../picture
import ../reach
import ../shade { Shade }
import ../studio
import ../trails { Trail }
import ./rules_dialog { RulesLink }

pub view Tracing(name: Name) {
  var path = Trail()
  live offered = glowing.next_beads(name, @path)
  live letter = Char(name[@path.size])
  var attention = Attention<Bead>()

  fn add(bead: Bead) {
    if not @offered.has(bead) { return }
    @attention = Attention()
    if @path.size + 1 < name.size {
      @path.push(bead)
    } else {
      studio.hide_along(name, @path + [bead])
    }
  }

  fn take_back() {
    @path.pop()
    @attention = Attention()
  }

  <Board picture={picture.sketch(name, @path, @offered)}>
    for bead in @offered {
      if @path.is_empty() {
        <g transform="translate({hand.points[bead].svg()})">
          <Dot shade={shade.for_lateness(reach.beads_before(bead))}/>
        </g>
      }
      <BeadButton
        bead={bead}
        label={hand.bead_label(bead)}
        on.press={add(bead)}
        on.pointerenter={@attention.point_at(bead)}
        on.pointerleave={@attention.point_at(none)}
        on.focus={@attention.focus(bead)}
        on.blur={@attention.focus(none)}
      />
    }
  </Board>
  <section class="panel tracing">
    <p class="eyebrow">"Step 1 of 3"</p>
    <h1>"Choose a hiding place"</h1>
    <NameTiles name={name} lit={@path.size}/>
    <p class="prompt" role="status">
      if @path.is_empty() {
        "Pick a glowing bead for the {@letter}."
      } else {
        "Now pick a glowing bead beside it for the {@letter}."
      }
    </p>
    <div class="lateness">
      <p role="status">
        if (@path.first() else @attention.target()) is some(bead) {
          "He reads {reach.beads_before(bead)} beads before this one, over six searches"
        } else {
          "The bigger and darker a bead’s dot, the more beads he reads before it."
        }
      </p>
      if @path.is_empty() { <Key/> }
    </div>
    <p>
      "The name can run either way along a vine, and has to cross the dots between two vines at "
      "least once. Beads only glow if real words can finish it from there."
    </p>
    if desk.design_for(name) is some(design) and design.bare_count() < hand.vine_count {
      <p>"Your words will come back, apart from any that are in the name’s way."</p>
    }
    <div class="muted">
      "The groom will start from each fingertip and from the wrist, so no corner is safe from all "
      "six searches. "
      <RulesLink/>
    </div>
    <div class="row">
      <button class="primary" on.click={studio.hide_anywhere(name)}>
        <Icon name={icons.dices}/>"Choose for me"
      </button>
      <button disabled={@path.is_empty()} on.click={take_back()}>
        <Icon name={icons.delete}/>"Take one back"
      </button>
      <button class="ghost" on.click={studio.stop_tracing(name)}>"Cancel"</button>
    </div>
  </section>
}

// This goes in the middle of a glowing bead, to show how late he gets to it.
view Dot(shade: Shade) {
  <circle class="dot" data-shade={shade.name} r={3 + 3 * Int(shade)}/>
}

view Key() {
  <ul aria-label="How late he gets to a bead">
    for step in Shade.all {
      (timing, figures) = shade.describe_lateness(step)
      <li>
        <svg viewBox="-19 -19 38 38" aria-hidden="true">
          <circle class="glow" r="15.4"/><Dot shade={step}/>
        </svg>
        <span>{timing} " " <small>{figures}</small></span>
      </li>
    }
  </ul>
}
