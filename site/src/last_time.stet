// What each vine cost the groom when this tab last sent him in, for each name. It's never saved.
import ./costs { VineCost }
import ./pattern { Vine }
import ./puzzle { Puzzle }
import ./records

// `removals` is how often the name's design had been removed by then, in any tab.
data Sent { by_vine: List<VineCost>, removals: Int }

var sent = Map<Text, Sent>()

pub fn remember(finished: Puzzle) {
  name = finished.design.name
  @sent[name] = Sent { by_vine: costs.by_vine(finished), removals: records.removals_of(name) }
}

pub fn cost_of(name: Str, vine: Vine) -> VineCost? {
  latest = try @sent.get(name)
  if latest.removals == records.removals_of(name) { latest.by_vine[vine] } else { none }
}

pub fn forget(name: Str) { _ = @sent.swap_remove(name) }
