// What's known about the selected vine.
import ../costs { signed }
import ../design { Design }
import ../hand
import ../last_time
import ../pattern { Vine }
import ../reach

pub view VineNote(design: Design, vine: Vine) {
  live reached = reach.searches_reaching(design)

  <div class="vine-note" aria-live="polite">
    if @reached is some(counts) {
      <p class="reach">"He reaches this vine in {counts[vine]} of {hand.starts.size} searches"</p>
    }
    if last_time.cost_of(design.name, vine) is some(last) {
      <p class="last-time">"Last time: {last.word}, {signed(last.cost)}"</p>
    }
  </div>
}
