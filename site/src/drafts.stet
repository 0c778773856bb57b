// The designs that the player has set aside to work on another name. The entry for the name that's
// open may be out of date, since studio saves that design.
import json { Json }
import storage
import ./code
import ./design { Design }
import ./studio

data Drafts { by_name: Map<Text, Text> = Map() }
Drafts is Json

// If another tab removes a draft, Undo mustn't bring it back here.
live saved = storage.slot("drafts", Drafts {}, on.outside_change: studio.clear_history())

pub live all: List<Design> = @saved.value.by_name.values().filter_map(line => code.decode(line))

pub fn set_aside(draft: Design) {
  @saved.change(it => it.by_name[draft.name] = code.encode(draft))
}

pub fn discard(name: Str) {
  @saved.change(it => it.by_name.retain((other, _) => other != name))
}
