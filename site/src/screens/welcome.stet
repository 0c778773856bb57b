// The first screen, which asks for a name.
import icons { Icon }
import widgets/dialog
import ../board { Board }
import ../design { Design }
import ../desk
import ../name { Name, read_name }
import ../picture
import ../records
import ../sample
import ../sharing
import ../studio

pub view Welcome() {
  <Board picture={picture.unmarked(sample.arjun.design)}></Board>
  <section class="panel welcome">
    <h1>"Hidden " <em>"in the"</em> " Henna"</h1>
    <p class="lead">
      "At some weddings, the groom’s name is hidden in the bride’s henna for him to find. "
      "Hide one among vines of real words, and keep him looking for as long as you can."
    </p>
    if sharing.is_link_broken() {
      <p class="alert warning">
        "That link doesn’t hold a finished design. Part of it may be missing."
      </p>
    }
    <NameForm/>
    if not desk.designs.is_empty() {
      <ul class="drafts" tabindex="-1">
        for design in desk.designs key design.name { <Draft design={design}/> }
      </ul>
    }
    <aside class="sample">
      <p>
        <strong>"{sample.arjun.design.name} is on this hand, just once."</strong>
        " Letters join along a vine, in either direction, and across the dots where vines touch."
      </p>
      <div class="row">
        <button on.click={studio.show(:watching(sample.arjun))}>
          <Icon name={icons.play}/>"Watch the groom search"
        </button>
        <button on.click={studio.show(:seeking(sample.arjun))}>"Find it yourself"</button>
      </div>
    </aside>
  </section>
}

view NameForm() {
  var typed = ""
  var problem: Text? = none

  fn submit() {
    name = read_name(@typed) catch error {
      @problem = error.message
      return
    }

    if not studio.begin(name) {
      @problem = "The built-in words can’t hide {name}. Try another spelling."
    }
  }

  <form class="name-form" on.submit={submit()}>
    <label>
      "Whose name will you hide?"
      <input
        value={edit @typed}
        on.input={@problem = none}
        placeholder="Kabir, Omar, Sam…"
        autocomplete="off"
        spellcheck="false"
        aria-invalid={@problem is not none}
        aria-describedby="name-problem"
      />
    </label>
    <button class="primary">"Begin"</button>
    <p id="name-problem" class="danger" role="alert">{@problem else ""}</p>
  </form>
}

view Draft(design: Design) {
  <li>
    <button class="link" on.click={studio.open(design)}>"Carry on with {design.name}"</button>
    <button
      class="ghost icon"
      aria-label="Remove {design.name}"
      data-tip="Remove"
      on.click={ask_to_remove(design.name)}
    >
      <Icon name={icons.trash_2}/>
    </button>
  </li>
}

action ask_to_remove(name: Name) {
  skip if running

  var detail = "Its design will be gone for good."
  if records.best_for(name) is not none { detail += " Your best for {name} is kept." }
  is_sure = await dialog.confirm("Remove {name}?", detail, accept: "Remove", is_destructive: true)
  if is_sure { studio.remove_design(name) }
}
