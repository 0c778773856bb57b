import test_tabs { BrowserTab, css, wait }
import ../pattern { Bead }
import ../test_helpers/player { letters_marked, open_sample, pick, score, see_report }

with test_tabs

fn watch(word: Str) -> BrowserTab {
  tab = open_sample()
  see_report(tab)
  pick(tab, word)
  tab.click("Watch")
  tab
}

fn whereabouts(tab: BrowserTab) -> Text { tab.texts(css(".whereabouts")).join("") }

fn is_groom_on(tab: BrowserTab, bead: Bead) -> Bool {
  at = hand.points[bead]
  tab.attribute(css(".groom"), "style")?.contains("{at.x.round()}px {at.y.round()}px") == true
}

fn picked(tab: BrowserTab) -> List<Text> { tab.texts(css(".costs [aria-pressed=true]")) }

test "Watch starts on the step that reads the first letter of the longest detour" {
  tab = watch("JAGUAR")
  expect whereabouts(tab) == "Step 243 of 889, in the search from the middle finger"
  expect hand.bead_label(30) == "Swirl 1, bead 5" and is_groom_on(tab, 30)
  expect letters_marked(tab, "decoy") == "A" and tab.value("Steps played") == "243"
}

test "Watch plays each step of the detour, and the report returns with the vine still picked" {
  tab = watch("JAGUAR")
  var shown = List<Text>()
  for _ in 0..100 {
    if tab.is_visible("Steps played") { shown.push_unique(tab.value("Steps played")) }
    wait(50ms)
  }

  expect shown == List.filled_by(1 + 15, i => "{243 + i}")
  expect picked(tab) == ["JAGUAR +81"] and score(tab) == "528" and tab.is_focused("Watch")
}

test "Watch keeps the pace that was chosen, and lingers on a detour's first and last steps" {
  tab = open_sample()
  for button in ["Send in the groom", "Slow", "Skip to the end", "Where he lost his time"] {
    tab.click(button)
  }

  pick(tab, "JAGUAR")
  tab.click("Watch")
  expect tab.texts(css(".controls [aria-pressed=true]")) == ["Slow"]
  var waited = 0s
  for (time, step) in [(1.1s, 243), (1.3s, 244), (1.7s, 245), (7.1s, 258)] {
    wait(time - waited)
    waited = time
    expect tab.value("Steps played") == "{step}"
  }

  wait(8.4s - waited)
  expect picked(tab) == ["JAGUAR +81"]
}

test "Watch waits while paused, can be skipped, and starts over the next time" {
  tab = watch("JAGUAR")
  tab.type("Steps played", "258")
  wait(1m)
  expect tab.is_visible("A dead end. He backs out.") and letters_marked(tab, "decoy") == ""
  tab.press_in("Skip to the end", "enter")
  expect picked(tab) == ["JAGUAR +81"] and tab.is_focused("Watch")
  tab.press("enter")
  expect tab.value("Steps played") == "243" and tab.is_focused(css("h1"))
}

test "a detour that finishes the name ends on it, and doesn't go on to the next search" {
  tab = watch("BAZAAR")

  // The first two searches take 124 steps and 16.
  expect whereabouts(tab) == "Step 133 of 889, in the search from the index finger"
  tab.type("Steps played", "140")
  expect letters_marked(tab, "name") == "AJNRU"
  tab.click("Play")
  wait(2s)
  expect picked(tab) == ["BAZAAR +16"]
}
