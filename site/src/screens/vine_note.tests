import test_tabs { BrowserTab, css }
import ../test_helpers/designs { anna, hannah }
import ../test_helpers/player { open_design, plant, plant_sam, select, trace_sam }

with test_tabs

fn note(tab: BrowserTab) -> List<Text> { tab.texts(css(".vine-note p")) }

fn reached(count: Int) -> Text { "He reaches this vine in {count} of 6 searches" }

test "the selected vine says how often he reaches it, even with bare vines" {
  tab = trace_sam()
  expect tab.is_visible("Fill 16 bare vines at random")
  for (vine, count) in [("Index finger", 1), ("Swirl 5", 3), ("Left of the ring", 6)] {
    select(tab, vine)
    expect note(tab) == [reached(count)]
  }
}

test "the groom reaches fewer vines if he can finish the name from either end" {
  tab = open_design(anna)
  for (vine, count) in [("Swirl 1", 5), ("Swirl 3", 1)] {
    select(tab, vine)
    expect note(tab) == [reached(count)]
  }
}

test "no vine says how often he reaches it while the name is repeated, in plain sight or lost" {
  tab = plant_sam()
  for (vine, word, verdict) in [
    ("Index finger", "samosa", "SAM appears 2 times."),
    ("Thumb", "lace", "SAM is in plain sight."),
    ("Index finger", "garden", "SAM isn’t on the hand."),
  ] {
    plant(tab, vine, word)
    expect tab.is_visible(verdict) and note(tab).is_empty()
  }
}

test "no vine says how often he reaches it while a full hand has three copies" {
  set_time_limit(120s)
  tab = open_design(hannah)
  for _ in hand.curves {
    tab.click("Next vine")
    expect note(tab).is_empty()
  }
}
