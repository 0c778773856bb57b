// Says whether the name is properly hidden, and points out any extra copies.
import icons { Icon }
import ../attention { Attention }
import ../design { Design }
import ../hand
import ../pattern { Vine }
import ../trails { Trail }

// A longer list of copies has to be scrolled.
const copies_that_fit = 3

pub view VerdictNote(design: Design, edit attention: Attention<Trail>, on.select: Vine) {
  live verdict = design.verdict()

  <div class="verdict" class.is-wrong={@verdict is not :hidden(_)} role="status">
    match @verdict {
      :missing => <p>
        <strong>"{design.name} isn’t on the hand."</strong> " Undo, or move the name."
      </p>
      :in_plain_sight(_) => <p>
        <strong>"{design.name} is in plain sight."</strong>
        " It has to cross from one vine to another."
      </p>
      :hidden(_) => <Tally design={design}/>
      :repeated(copies) => {
        <p>
          <strong>"{design.name} appears {copies.size} times."</strong>
          " Change a word so that just one is left."
        </p>
        <ol class.is-long={copies.size > copies_that_fit}>
          for i, path in copies key i {
            <Copy
              design={design}
              path={path}
              number={i + 1}
              attention={edit @attention}
              on.select={on.select(value)}
            />
          }
        </ol>
        if copies.size > copies_that_fit {
          <p class="more-copies">
            <Icon name={icons.chevrons_down}/>"Scroll the list to see all {copies.size}."
          </p>
        }
      }
    }
  </div>
}

view Tally(design: Design) {
  <p class="key"><i class="is-name"></i><strong>"{design.name} appears exactly once."</strong></p>
  <p class="key">
    <i class="is-decoy"></i>{design.false_starts().size.with_noun("false start", "false starts")}
  </p>
}

// One copy of the name, as the words that it passes through.
view Copy(
  design: Design,
  path: Trail,
  number: Int,
  edit attention: Attention<Trail>,
  on.select: Vine,
) {
  <li class="key">
    <button
      class="plain copy-number"
      aria-label="Pick out copy {number}"
      aria-pressed={@attention.target() == path}
      on.pointerenter={@attention.point_at(path)}
      on.pointerleave={@attention.point_at(none)}
      on.focus={@attention.focus(path)}
      on.blur={@attention.focus(none)}
      // Some phones don't focus a button that's tapped.
      on.click={@attention.focus(path)}
    >
      {number}
    </button>
    for vine in Set.of(path.map(bead => hand.layout.vine_of[bead])) {
      <button class="link" on.click={on.select(vine)}>{design.planted[vine] else ""}</button>
    }
  </li>
}
