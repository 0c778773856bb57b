// What each vine cost the groom when this tab last sent him in, for each name.
import json { Json }
import storage
import ./costs { VineCost }
import ./pattern { Vine }
import ./puzzle { Puzzle }
import ./records

// `removals` is how often the name's design had been removed by then.
data Sent { by_vine: List<VineCost>, removals: Int }

var sent = Map<Text, Sent>()

// A tab may sleep while a design is removed and hidden afresh, so it can't just watch for the
// design to go. It finds out from this count.
data Removals { count_by_name: Map<Text, Int> = Map() }
Removals is Json

live removals = storage.slot("removals", Removals {}, shows_notice: false)
pub live has_unsaved = @removals.has_failed

pub fn remember(finished: Puzzle) {
  name = finished.design.name
  @sent[name] = Sent { by_vine: costs.by_vine(finished), removals: removals_of(name) }
}

pub fn cost_of(name: Str, vine: Vine) -> VineCost? {
  latest = try @sent.get(name)
  if latest.removals == removals_of(name) { latest.by_vine[vine] } else { none }
}

pub fn forget_in_every_tab(name: Str) {
  _ = @sent.swap_remove(name)

  // A name with no best was never searched for, so there's no need to keep any trace of it.
  if records.best_for(name) is not none {
    @removals.change(it => it.count_by_name.get_or_insert(name, 0) += 1)
  }
}

pub fn save_again() {
  if @has_unsaved {
    @removals.change(_ => {})
  }
}

fn removals_of(name: Str) -> Int { @removals.value.count_by_name.get(name) else 0 }
