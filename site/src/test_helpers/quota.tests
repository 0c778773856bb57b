// Fills Chromium's real storage, which refuses a write only if that makes it too full.
import test_tabs { BrowserTab }

// In characters, of keys and values.
const quota = 5 * 1024 * 1024

const filler = "other data"

pub fn make_room(tab: BrowserTab) { tab.store(:local, filler, none) }

// Do this before any best is saved, since Stet then adds a key of its own that a test can't list.
pub fn fill_storage(tab: BrowserTab, free: Int) {
  used = tab.stored_keys(:local)
    .filter(key => key != filler)
    .sum(key => key.size + (tab.stored(:local, key) else "").size)
  tab.store(:local, filler, "x".repeat(Size(quota - used - filler.size - free)))
}
