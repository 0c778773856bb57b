// Small pieces that several screens draw.
import ./hand
import ./pattern { Bead }

// The name in a row of tiles, of which the first `lit` are traced.
pub view NameTiles(name: Str, lit: Int) {
  <p class="tiles" role="img" aria-label="{name}, with {lit} of its letters traced">
    for i, letter in name.bytes key i {
      <span class.is-lit={i < lit} class.is-next={i == lit}>"{Char(letter)}"</span>
    }
  </p>
}

// A button over one bead of the hand.
pub view BeadButton(bead: Bead, label: Str, on.press) {
  <circle
    class="bead-button"
    cx={hand.points[bead].x}
    cy={hand.points[bead].y}
    r="23"
    role="button"
    tabindex="0"
    aria-label={label}
    on.click={on.press()}
    on.keydown.enter.prevent={on.press()}
    on.keydown.space.prevent={on.press()}
  />
}
