// Lists the words for one vine, with what each would do.
import icons { Icon }
import widgets/combobox
import ../choices { Choice }
import ../design { Design }
import ../hand
import ../pattern { Vine }
import ../studio
import ./vine_note { VineNote }

// The rest are found by typing.
const max_listed = 60

pub view WordPicker(design: Design, vine: Vine, on.preview: Text?, on.pick: Text, on.select: Vine) {
  var typed = ""
  live ranked = choices.ranked(design, vine)
  live listed = @ranked
    .filter(choice => choice.word.contains(@typed.trim().upper_ascii()))
    .first_items(max_listed)
    .list()
  live list = combobox.choices(@listed, mode: :always_open, on.pick: pick(value))

  // Enter plants the highlighted word, so that's the only one that can be tried on the hand.
  var is_previewing = false
  live highlighted = if @list.active is some(at) { @listed.get(at)?.word } else { none }

  task preview {
    restart on @is_previewing, @highlighted

    on.preview(if @is_previewing { @highlighted } else { none })
  }

  // Giving the picker a key for each vine would clear the search too, but would lose the focus.
  task start_afresh {
    restart on vine

    @typed = ""
    start_over()
  }

  fn start_over() {
    @list.start_over()
    @is_previewing = false
  }

  fn pick(choice: Choice) {
    @is_previewing = false
    on.pick(choice.word)
  }

  fn press(key: KeyEvent) {
    // If Enter is held down, it plants just one word.
    if key.key == "Enter" and key.repeat { return }
    if @list.press(key) and key.key != "Enter" { @is_previewing = true }
  }

  // The combobox only lets keys move its highlight, which goes round from the last word.
  fn point_at(word: Str) {
    for _ in 0..@listed.size {
      if @highlighted == word { break }
      _ = @list.press(KeyEvent { key: "ArrowDown" })
    }

    @is_previewing = true
  }

  <div class="picker">
    <Heading design={design} vine={vine} on.select={on.select(value)}/>
    <VineNote design={design} vine={vine}/>
    <input
      role="combobox"
      aria-label="Search the words"
      placeholder="Search {@ranked.size.with_commas()} words of {hand.length_of(vine)} letters"
      autocomplete="off"
      spellcheck="false"
      aria-expanded="true"
      aria-controls={@list.id}
      aria-activedescendant={@list.active_id}
      value={edit @typed}
      on.input={start_over()}
      on.keydown={press(event)}
      on.blur={@is_previewing = false}
    />
    <p class="muted">"Tap any vine to change it. Tags show each word’s false starts."</p>
    <div class="words" on.pointerleave={@is_previewing = false}>
      // Each vine gets new rows, so Stet drops the second half of a double click or tap.
      <combobox.Listbox
        key={vine}
        list={@list}
        popup_label="Words"
        no_options="No built-in word for this vine has those letters."
      >
        view row(choice) {
          <span
            class="choice"
            role="presentation"
            on.pointermove={if not event.touch { point_at(choice.word) }}
            // On a slow phone, a second tap can arrive too late for Stet to drop it.
            on.click={if event.click_count > 1 { event.stop_propagation() }}
          >
            <Row
              choice={choice}
              name={design.name}
              is_planted={design.planted[vine] == choice.word}
            />
          </span>
        }
      </combobox.Listbox>
    </div>
  </div>
}

view Heading(design: Design, vine: Vine, on.select: Vine) {
  <header>
    <h2>{hand.curves[vine].label}</h2>
    if design.planted[vine] is some(word) {
      <button class="ghost small" on.click={studio.clear(vine)}>"Remove {word}"</button>
    }
    <button
      class="ghost icon"
      aria-label="Previous vine"
      data-tip="Previous vine"
      on.click={on.select((vine + hand.vine_count - 1) % hand.vine_count)}
    >
      <Icon name={icons.chevron_left}/>
    </button>
    <button
      class="ghost icon"
      aria-label="Next vine"
      data-tip="Next vine"
      on.click={on.select((vine + 1) % hand.vine_count)}
    >
      <Icon name={icons.chevron_right}/>
    </button>
  </header>
}

view Row(choice: Choice, name: Str, is_planted: Bool) {
  <span class="word">{choice.word}</span>
  if is_planted { <Icon name={icons.check}/> }
  <span class="effects">
    if choice.is_hidden {
      for i, length in choice.false_starts.first_items(3) key i {
        <span class="lure">"{name[..length]}…"</span>
      }
      if choice.false_starts.size > 3 {
        <span class="more">"+{choice.false_starts.size - 3}"</span>
      }
    } else {
      <span class="harm">
        match choice.copies {
          0 => "no {name}"
          1 => "in plain sight"
          else => "{choice.copies} copies"
        }
      </span>
    }
  </span>
}
