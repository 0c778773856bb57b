// What the player is told once the groom has finished.
import icons { Icon }
import widgets/toasts
import ../auntie
import ../design { Design }
import ../hand
import ../name { Name }
import ../puzzle { Puzzle }
import ../records
import ../sharing
import ../studio

var aunties_scores = Map<Text, Int>()

pub view Result(finished: Puzzle) {
  live score = finished.score()

  <div class="result">
    <Rival name={finished.design.name} score={@score}/>
    <Record design={finished.design} score={@score}/>
    <Share finished={finished}/>
  </div>
}

view Share(finished: Puzzle) {
  // If the browser won't copy the link, it's shown for the player to copy.
  var uncopied: Text? = none

  action copy_link() {
    skip if running

    link = sharing.link_to(finished)
    if await Clipboard.write(link) {
      toasts.show("Copied. Whoever opens the link gets to be the groom.", kind: :success)
    } else {
      @uncopied = link
    }
  }

  <p>
    <Icon name={icons.link}/>
    <button class="link" on.click={copy_link()}>"Copy a link, so a friend can search it"</button>
  </p>
  if @uncopied is some(link) {
    <input readonly aria-label="The link to copy" value={link}/>
  }
}

view Rival(name: Name, score: Int) {
  // She weighs every word for every vine, so the page is given a turn between vines.
  task draw_aunties_design {
    if @aunties_scores.has(name) { return }
    var design = auntie.hide(name) else return
    for vine in 0..hand.vine_count {
      await sleep(1ms)
      auntie.plant_top_word(edit design, vine)
    }

    @aunties_scores[name] = puzzle.from_design(design)?.score() else return
  }

  if @aunties_scores.get(name) is some(hers) {
    <p class="rival"><Icon name={icons.flower}/><span>{compare(score, hers)}</span></p>
  } else if draw_aunties_design.running {
    <p class="rival">
      <Icon name={icons.flower}/><span>"Auntie is drawing a design of her own…"</span>
    </p>
  }
}

fn compare(score: Int, hers: Int) -> Text {
  told = "Auntie’s design costs him {hers.with_commas()}."
  if score > hers {
    return "{told} You beat her by {(score - hers).with_commas()}!"
  }

  if score == hers { return "{told} It’s a tie." }
  "{told} To catch her, try longer false starts, or a place that he reaches later."
}

expect compare(1300, 100) == "Auntie’s design costs him 100. You beat her by 1,200!"
expect compare(100, 100) == "Auntie’s design costs him 100. It’s a tie."
expect compare(99, 100).contains("To catch her")

view Record(design: Design, score: Int) {
  live best = records.best_for(design.name)

  <p class="record">
    <Icon name={icons.trophy}/>
    if @best is some(best) and best.design != design {
      <span>
        if best.score() == score {
          "That ties your best for {design.name}. The earlier design is the one that’s saved. "
        } else {
          "Your best for {design.name} is {best.score().with_commas()}. "
        }
        if mention_dropped(best.design.dropped_words()) is some(mention) { "{mention} " }
        <button class="link" on.click={studio.open(best.design)}>"Bring it back"</button>
      </span>
    } else {
      <span>"That’s your best for {design.name}."</span>
    }
  </p>
}

fn mention_dropped(dropped: [Text]) -> Text? {
  last = try dropped.last()
  if dropped.size == 1 { return "It has {last}, which is no longer on the word list." }
  others = dropped[..dropped.size - 1].join(", ")
  "It has {others} and {last}, which are no longer on the word list."
}

expect mention_dropped(["WINE", "BEEF", "FEUD"])
  == "It has WINE, BEEF and FEUD, which are no longer on the word list."
