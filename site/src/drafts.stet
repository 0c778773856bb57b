// Each name's latest design, as the browser has saved it. One is open, and the rest are set aside.
// The open name may also have one that was set aside earlier, which is out of date.
import json { Json }
import storage
import ./code
import ./design { Design }
import ./desk

data Drafts { by_name: Map<Text, Text> = Map() }
Drafts is Json

// These slots are only read. One whose save is refused goes on showing what it couldn't save, and
// stops hearing other tabs, so it would no longer tell what's safe to overwrite.
live open_line = storage.slot("design", "", on.outside_change: hear_change())
live set_aside = storage.slot("drafts", Drafts {}, on.outside_change: hear_change())
var is_writing = false

pub live open: Design? = code.decode(@open_line.value)
pub live names: List<Text> = @set_aside.value.by_name.keys()

pub fn design_for(name: Str) -> Design? {
  if @open?.name == name { @open } else { code.decode(try @set_aside.value.by_name.get(name)) }
}

// Takes in what this tab may have slept through. Call it before any of the changes below, each of
// which returns false if the browser refused it.
pub fn read_again() {
  @open_line.read_again()
  @set_aside.read_again()
}

// Saves a design, and leaves the same name open.
pub fn keep(draft: Design) -> Bool {
  if @open?.name == draft.name { write_open(draft) } else { write_aside(draft.name, draft) }
}

pub fn keep_open(draft: Design) -> Bool {
  // Until the outgoing design has been set aside, this would overwrite its only copy.
  if @open is some(outgoing) and outgoing.name != draft.name {
    if not write_aside(outgoing.name, outgoing) { return false }
  }

  write_open(draft)
}

pub fn discard(name: Str) -> Bool {
  // The draft goes first, or an out-of-date one would take the open design's place.
  if @names.has(name) and not write_aside(name, none) { return false }
  @open?.name != name or write_open(none)
}

fn write_open(draft: read Design?) -> Bool {
  write("design", draft.map(it => json.encode(code.encode(it))), @open_line.is_unreadable)
}

fn write_aside(name: Str, draft: read Design?) -> Bool {
  var changed = copy @set_aside.value
  match draft {
    some(kept) => changed.by_name[name] = code.encode(kept)
    none => changed.by_name.retain((other, _) => other != name)
  }

  write("drafts", json.encode(changed), @set_aside.is_unreadable)
}

fn write(key: Str, text: Str?, is_unreadable: Bool) -> Bool {
  // As a slot does, this keeps a copy of text that it couldn't read.
  if is_unreadable and not Storage.set(:local, "{key}.unread", Storage.get(:local, key)) {
    return false
  }

  if not Storage.set(:local, key, text) { return false }
  @is_writing = true
  read_again()
  @is_writing = false
  true
}

// To a slot, this tab's own writes are outside changes too.
fn hear_change() {
  if not @is_writing { desk.follow_other_tab() }
}
