// The screen on which the player fills the vines with words.
import icons { Icon }
import ../attention { Attention }
import ../board { Board }
import ../design { Design }
import ../history
import ../parts { VineButton }
import ../pattern { Vine }
import ../picture
import ../studio
import ../trails { Trail }
import ./rules_dialog { RulesLink }
import ./verdict_note { VerdictNote }
import ./word_picker { WordPicker }

pub view Designing(design: Design, first_vine: Vine?) {
  var vine: Vine = first_vine else design.next_bare_vine(0) else 0

  // The word that the player is pointing at is tried on the hand, but isn't part of the design.
  var preview: Text? = none
  live shown = if @preview is some(word) { design.with_word(@vine, word) } else { design }

  var copy_in_view = Attention<Trail>()
  live annotated = picture.annotated(@shown)

  // A line that leaves the list isn't told that the pointer or the focus has left it.
  task forget_copy {
    restart on design

    @copy_in_view = Attention()
  }

  // While there are bare vines, filling one moves on to the next.
  fn plant(word: Str) {
    was_bare = design.planted[@vine] is none
    studio.plant(@vine, word)
    next_bare = if was_bare { studio.current?.next_bare_vine(@vine) } else { none }
    @vine = next_bare else @vine
  }

  <Board picture={@annotated.with_copy_picked(@copy_in_view.target() else [])} selected={@vine}>
    for other, word in design.planted key other {
      <VineButton
        vine={other}
        label={word else "bare"}
        is_selected={other == @vine}
        on.press={@vine = other}
      />
    }
  </Board>
  <section class="panel designing">
    <p class="eyebrow">"Step 2 of 3"</p>
    <Heading/>
    <VerdictNote design={design} attention={edit @copy_in_view} on.select={@vine = value}/>
    <WordPicker
      design={design}
      vine={@vine}
      on.preview={@preview = value}
      on.pick={plant(value)}
      on.select={@vine = value}
    />
    <Footer design={design}/>
  </section>
}

view Heading() {
  <header>
    <h1>"Plant the decoys"</h1>
    <button
      class="ghost icon"
      aria-label="Undo"
      data-tip="Undo"
      disabled={not history.can_undo}
      on.click={studio.undo_change()}
    >
      <Icon name={icons.undo_2}/>
    </button>
    <button
      class="ghost icon"
      aria-label="Redo"
      data-tip="Redo"
      disabled={not history.can_redo}
      on.click={studio.redo_change()}
    >
      <Icon name={icons.redo_2}/>
    </button>
  </header>
}

view Footer(design: Design) {
  <footer>
    if design.bare_count() > 0 {
      <button on.click={studio.fill_bare_vines()}>
        <Icon name={icons.dices}/>
        "Fill {design.bare_count().with_noun("bare vine", "bare vines")} at random"
      </button>
    } else {
      <button class="primary" disabled={studio.ready is none} on.click={studio.send_in_groom()}>
        "Send in the groom"<Icon name={icons.arrow_right}/>
      </button>
    }
    <div class="links">
      <RulesLink/>
      <button class="link" on.click={studio.show(:tracing(design.name))}>"Move the name"</button>
      <button class="link" on.click={studio.show(:welcome)}>"Another name"</button>
    </div>
  </footer>
}
