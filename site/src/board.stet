// Draws the hand. Its children are drawn on top, in the same coordinates.
import ./hand
import ./ornaments { Ornaments, Skin }
import ./pattern { Bead, Vine }
import ./picture { Mark, Picture }
import ./shade { Shade }
import ./shapes
import ./trails

pub view Board(picture: Picture, selected: Vine? = none, children: view()) {
  <div class="stage">
    <svg
      class="board"
      class.has-picked-copy={picture.picked_copy() is not none}
      class.is-shaded={not picture.vine_shades.is_empty()}
      viewBox="-425 -590 755 1020"
      preserveAspectRatio="xMidYMax meet"
      role="group"
      aria-label="The bride's hand"
      style.--stain={picture.stain.round_to(3)}
    >
      <g aria-hidden="true">
        <Skin/>
        <Ornaments/>
        if selected is some(vine) {
          <path class="selection" d={shapes.curve(hand.curves[vine].points)}/>
        }
        <Touches/>
        for vine in 0..hand.vine_count {
          <Stem
            vine={vine}
            is_bare={hand.layout.beads_of(vine).any(bead => picture.letters[bead] == trails.blank)}
            shade={picture.vine_shades.get(vine)}
          />
        }
        for i, line in picture.lines key i {
          <path class="trail is-{line.mark.name}" d={shapes.line(line.trail)}/>
        }
        for bead, mark in picture.marks key bead {
          <Letter
            bead={bead}
            letter={picture.letters[bead]}
            mark={mark}
            shade={picture.vine_shades.get(hand.layout.vine_of[bead])}
          />
        }
        if picture.picked_copy() is some(path) { <Places path={path}/> }
      </g>
      children()
    </svg>
  </div>
}

view Touches() {
  <path
    class="touches"
    d={hand.layout.touches.map(touch => shapes.line([touch.from, touch.to])).join("")}
  />
}

view Stem(vine: Vine, is_bare: Bool, shade: Shade?) {
  <path
    class="stem"
    class.is-bare={is_bare}
    data-shade={shade?.name}
    d={shapes.curve(hand.curves[vine].points)}
  />
}

view Letter(bead: Bead, letter: u8, mark: Mark, shade: Shade?) {
  <g
    class="bead is-{mark.name}"
    data-shade={shade?.name}
    transform="translate({hand.points[bead].svg()})"
  >
    if mark == :opening {
      <rect class="frame" x="-21" y="-21" width="42" height="42" rx="5"/>
    } else if mark == :detour {
      <circle class="frame" r="22"/>
    }
    <circle r="17.5"/>
    <text y="7.5">
      if letter != trails.blank { "{Char(letter)}" }
    </text>
  </g>
}

// Two copies can use the same beads, so the one that's picked out numbers them in its order.
view Places(path: [Bead]) {
  for i, spot in shapes.label_spots(path) key i {
    <g class="place" transform="translate({spot.svg()})">
      <circle r="11.5"/>
      <text y="6">{i + 1}</text>
    </g>
  }
}
