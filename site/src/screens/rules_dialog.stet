// Explains how the groom searches, for a player who wants to plan against him.
import widgets/dialog

pub view RulesLink() {
  var is_open = false

  <button class="link" on.click={@is_open = true}>"How he searches"</button>
  if @is_open {
    <dialog.Dialog class="rules" aria-label="How the groom searches" on.close={@is_open = false}>
      // If the button had the focus, a small screen would open at the end of the text.
      <h2 tabindex="-1" autofocus>"How the groom searches"</h2>
      <ol>
        <li>
          <strong>"He reads a vine, bead by bead,"</strong>
          " and then moves to the nearest one that he hasn’t read."
        </li>
        <li>
          <strong>"At the name’s first letter, he follows it."</strong>
          " He tries each bead that joins it, looking for the next letter, and so on. He skips any "
          "that he remembers is wrong."
        </li>
        <li><strong>"At a dead end, he backs out,"</strong> " one bead at a time."</li>
      </ol>
      <p>
        "Each of those moves is a step. He searches six times, from each fingertip and from the "
        "wrist, and begins each time knowing no letters."
      </p>
      <p>
        <strong>"Your score"</strong>
        " is all his steps, less those that he’d have taken if the name were alone on the hand. "
        "False starts cost him most when they’re long, when they fork, and when he meets them "
        "before the name."
      </p>
      <p>
        <strong>"A detour"</strong>
        " begins when he reads the name’s first letter on his round. It’s all his steps after that, "
        "until he has backed out of that bead or finished the name. It belongs to the vine where it "
        "began, wherever it leads."
      </p>
      <p>
        <strong>"A vine’s cost"</strong>
        " is the steps of its detours over all six searches, less those of its detours with the name "
        "alone on the hand. It can be negative, since a decoy can teach him a letter beside the "
        "name. The 18 costs add up to your score."
      </p>
      <button class="primary" on.click={@is_open = false}>"Got it"</button>
    </dialog.Dialog>
  }
}
