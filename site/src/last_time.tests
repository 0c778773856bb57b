import test_tabs { BrowserTab, css, open_tab }
import ./code
import ./hand
import ./sample
import ./test_helpers/player {
  fill_bare_vines, hide_anywhere, open_sample, pick, plant, remove, score, see_report, see_result,
  select, trace_sam, turn_to, watch_link_to_end,
}

with test_tabs

fn last_time(tab: BrowserTab) -> Text { tab.texts(css(".last-time")).join("") }

fn no_vine_has_one(tab: BrowserTab) -> Bool {
  hand.curves.all(_ => {
    tab.click("Next vine")
    last_time(tab) == ""
  })
}

// Leaves the thumb selected, and saying "Last time: AFAR, +12".
fn search_with_afar() -> BrowserTab {
  tab = open_sample()
  plant(tab, "Thumb", "afar")
  see_result(tab)
  tab.click("Back to the design")
  expect last_time(tab) == "Last time: AFAR, +12"
  tab
}

test "a vine gives the word and cost that it had last time, until the groom is sent in again" {
  tab = open_sample()
  expect last_time(tab) == ""
  order = tab.texts(css(".word"))
  see_report(tab)
  pick(tab, "DEAR")
  tab.click("Change DEAR")
  said: List<Text> = ["He reaches this vine in 2 of 6 searches", "Last time: DEAR, +9"]
  expect tab.texts(css(".picker h2")) == ["Thumb"] and tab.texts(css(".vine-note p")) == said
  expect tab.texts(css(".word")) == order
  plant(tab, "Thumb", "afar")
  expect tab.is_visible("Thumb: AFAR") and tab.texts(css(".vine-note p")) == said

  see_report(tab)
  expect score(tab) == "531"
  expect tab.texts(css(".costs button"))[11..14] == ["BAZAAR +16", "AFAR +12", "AROMA +12"]
  tab.click("Back to the design")
  expect last_time(tab) == "Last time: AFAR, +12"
  select(tab, "Swirl 6")
  expect last_time(tab) == "Last time: JUNGLE, 0"
}

test "Last time shows even if the groom wasn't watched to the end, and while the name is lost" {
  tab = open_sample()
  for button in ["Send in the groom", "Back to the design"] { tab.click(button) }
  select(tab, "Index finger")
  tab.click("Remove BAZAAR")
  expect tab.texts(css(".vine-note p")) == ["Last time: BAZAAR, +16"]
}

test "Last time is kept for each name, and never comes from the sample" {
  set_time_limit(120s)
  tab = search_with_afar()
  turn_to(tab, "Omar")
  expect no_vine_has_one(tab)
  fill_bare_vines(tab)
  see_result(tab)
  for button in [
    "Back to the design", "Another name", "Watch the groom search", "Skip to the end",
    "Where he lost his time", "Hide a name of your own",
  ] {
    tab.click(button)
  }

  remove(tab, "OMAR")
  tab.click("Carry on with ARJUN")
  expect last_time(tab) == "Last time: AFAR, +12"
}

test "Last time never comes from a link, or from another tab" {
  first = search_with_afar()
  second = open_tab("/?henna={code.encode(sample.arjun.design)}")
  watch_link_to_end(second)
  for button in ["Hide a name of your own", "Carry on with ARJUN"] { second.click(button) }
  expect last_time(second) == ""
  plant(second, "Thumb", "mint")
  see_result(second)
  expect first.is_visible("Thumb: MINT") and last_time(first) == "Last time: AFAR, +12"
}

test "a reload forgets Last time" {
  set_time_limit(120s)
  tab = search_with_afar()
  tab.reload()
  tab.click("Carry on with ARJUN")
  expect no_vine_has_one(tab)
}

test "removing the design in any tab forgets Last time, until the groom is sent in again" {
  set_time_limit(120s)
  tab = search_with_afar()
  if each(false, true) { turn_to(tab, "Omar") }
  tab.click("Another name")
  remove(if each(false, true) { open_tab("/") } else { tab }, "ARJUN")
  hide_anywhere(tab, "Arjun")
  expect no_vine_has_one(tab)
  fill_bare_vines(tab)
  see_result(tab)
  tab.click("Back to the design")
  expect last_time(tab) != ""
}

// The other browser stands for a tab whose writes this one hears of only afterward, all at once.
test "a tab that slept while the design was removed and hidden afresh forgets Last time" {
  sleeper = search_with_afar()
  other = open_tab("/", browser: "other")
  for key in sleeper.stored_keys(:local) { other.store(:local, key, sleeper.stored(:local, key)) }
  remove(other, "ARJUN")
  hide_anywhere(other, "Arjun")
  for key in other.stored_keys(:local) { sleeper.store(:local, key, other.stored(:local, key)) }
  expect sleeper.texts(css(".bead")) == other.texts(css(".bead")) and last_time(sleeper) == ""
}

test "a removed name that the groom was never sent after leaves no trace in storage" {
  tab = trace_sam()
  tab.click("Another name")
  remove(tab, "SAM")
  expect tab.stored_keys(:local).all(key => tab.stored(:local, key)?.contains("SAM") == false)
}
