// Tries again to save whatever the browser had no room for, and warns until that's done.
//
// desk has the designs, and records has the rest. Each holds on to what it couldn't save, says so
// by `has_unsaved`, and tries again in `save_unsaved`. records leaves the holding to its slots.
// desk does its own, since it has to go on hearing other tabs meanwhile, and a slot doesn't.
//
// In those two and in drafts, only functions with "save" or "write" in their names change storage.
import widgets/toasts
import ./desk
import ./records

var tries = 0

// The warning goes once everything is saved. If it's dismissed, the next refusal brings it back.
task warn_of_unsaved_work {
  run while desk.has_unsaved or records.has_unsaved
  restart on @tries

  warning = "Your changes couldn't be saved on this device."
  if await toasts.show_with_button(warning, "Try again", kind: :error, duration: 0s) { save_all() }
}

// Saves the latest change to a design, and whatever there was no room for earlier.
pub fn save_all() {
  desk.save_unsaved()
  records.save_unsaved()
  @tries += 1
}
