// Says whether the name is properly hidden, and points out any extra copies.
import ../design { Design }
import ../hand
import ../pattern { Vine }
import ../trails { Trail }

pub view VerdictNote(design: Design, on.select: Vine) {
  live verdict = design.verdict()

  <div class="verdict" class.is-wrong={@verdict is not :hidden(_)} role="status">
    match @verdict {
      :missing => <p>
        <strong>"{design.name} isn’t on the hand."</strong> " Undo, or move the name."
      </p>
      :in_plain_sight(_) => <p>
        <strong>"{design.name} is in plain sight."</strong>
        " It has to cross from one vine to another."
      </p>
      :hidden(_) => <Tally design={design}/>
      :repeated(copies) => {
        <p>
          <strong>"{design.name} appears {copies.size} times."</strong>
          " Change a word so that just one is left."
        </p>
        <ol>
          for i, path in copies key i {
            <Copy design={design} path={path} on.select={on.select(value)}/>
          }
        </ol>
      }
    }
  </div>
}

view Tally(design: Design) {
  <p class="key"><i class="is-name"></i><strong>"{design.name} appears exactly once."</strong></p>
  <p class="key">
    <i class="is-decoy"></i>{design.false_starts().size.with_noun("false start", "false starts")}
  </p>
}

// One copy of the name, as the words that it passes through.
view Copy(design: Design, path: Trail, on.select: Vine) {
  <li class="key">
    <i class="is-repeat"></i>
    for vine in Set.of(path.map(bead => hand.layout.vine_of[bead])) {
      <button class="link" on.click={on.select(vine)}>{design.planted[vine] else ""}</button>
    }
  </li>
}
