// Each name's latest design, as the browser has saved it. One is open, and the rest are set aside.
// The open name may also have one that was set aside earlier, which is out of date.
import json { Json }
import storage
import ./code
import ./design { Design }

data Drafts { by_name: Map<Text, Text> = Map() }
Drafts is Json

// Follows what's saved. `on.outside_change` runs as soon as it hears of another tab's change.
pub helper reader(on.outside_change) {
  // These slots are only read. One whose save is refused goes on showing what it couldn't save, and
  // stops hearing other tabs, so it would no longer tell what's safe to overwrite.
  live open_line = storage.slot("design", "", on.outside_change: hear_change())
  live set_aside = storage.slot("drafts", Drafts {}, on.outside_change: hear_change())
  var is_own_change = false

  pub live open: Design? = code.decode(@open_line.value)
  pub live lines_aside: Map<Text, Text> = @set_aside.value.by_name
  pub live is_open_unreadable = @open_line.is_unreadable
  pub live is_aside_unreadable = @set_aside.is_unreadable

  pub fn design_for(name: Str) -> Design? {
    if @open?.name == name { @open } else { code.decode(try @lines_aside.get(name)) }
  }

  // Takes in what this tab may have slept through.
  pub fn read_again() {
    @open_line.read_again()
    @set_aside.read_again()
  }

  // To a slot, this tab's own writes are outside changes too.
  pub fn read_own_change() {
    @is_own_change = true
    read_again()
    @is_own_change = false
  }

  fn hear_change() {
    if not @is_own_change { on.outside_change() }
  }
}

// Call `read_again` before any of these three saves. Each returns false if the browser refused it.

// The same name stays open.
pub fn save_in_place(saved: reader, draft: Design) -> Bool {
  if saved.open?.name == draft.name { return write_open(saved, draft) }
  write_aside(saved, draft.name, draft)
}

pub fn save_as_open(saved: reader, draft: Design) -> Bool {
  // Until the outgoing design has been set aside, this would overwrite its only copy.
  if saved.open is some(outgoing) and outgoing.name != draft.name {
    if not write_aside(saved, outgoing.name, outgoing) { return false }
  }

  write_open(saved, draft)
}

pub fn save_removal(saved: reader, name: Str) -> Bool {
  // The draft goes first, or an out-of-date one would take the open design's place.
  if saved.lines_aside.has(name) and not write_aside(saved, name, none) { return false }
  saved.open?.name != name or write_open(saved, none)
}

fn write_open(saved: reader, draft: read Design?) -> Bool {
  write(saved, "design", draft.map(it => json.encode(code.encode(it))), saved.is_open_unreadable)
}

fn write_aside(saved: reader, name: Str, draft: read Design?) -> Bool {
  var changed = Drafts { by_name: saved.lines_aside }
  match draft {
    some(kept) => changed.by_name[name] = code.encode(kept)
    none => changed.by_name.retain((other, _) => other != name)
  }

  write(saved, "drafts", json.encode(changed), saved.is_aside_unreadable)
}

fn write(saved: reader, key: Str, text: Str?, is_unreadable: Bool) -> Bool {
  // As a slot does, this keeps a copy of text that it couldn't read.
  if is_unreadable and not Storage.set(:local, "{key}.unread", Storage.get(:local, key)) {
    return false
  }

  if not Storage.set(:local, key, text) { return false }
  saved.read_own_change()
  true
}
