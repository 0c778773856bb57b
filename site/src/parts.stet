// Small pieces that several screens draw.
import ./hand
import ./pattern { Bead, Vine }
import ./shapes

// The name in a row of tiles, of which the first `lit` are traced.
pub view NameTiles(name: Str, lit: Int) {
  <p class="tiles" role="img" aria-label="{name}, with {lit} of its letters traced">
    for i, letter in name.bytes key i {
      <span class.is-lit={i < lit} class.is-next={i == lit}>"{Char(letter)}"</span>
    }
  </p>
}

// A button over one bead of the hand.
pub view BeadButton(bead: Bead, label: Str, on.press, ...circle) {
  <circle
    class="bead-button"
    cx={hand.points[bead].x}
    cy={hand.points[bead].y}
    r="23"
    role="button"
    tabindex="0"
    aria-label={label}
    on.click={on.press()}
    on.keydown.enter.prevent={on.press()}
    on.keydown.space.prevent={on.press()}
    ...
  />
}

// A button over one vine of the hand. A screen reader says the vine's place, and then `label`.
pub view VineButton(vine: Vine, label: Str, is_selected: Bool, on.press) {
  <path
    class="vine-button"
    d={shapes.curve(hand.curves[vine].points)}
    role="button"
    tabindex="0"
    aria-label="{hand.curves[vine].label}: {label}"
    aria-pressed={is_selected}
    on.click={on.press()}
    on.keydown.enter.prevent={on.press()}
    on.keydown.space.prevent={on.press()}
  />
}
