import test_tabs { BrowserTab, css, open_tab, role, wait }
import ../code
import ../sample
import ../test_helpers/designs { anna, sam }
import ../test_helpers/player {
  beads_marked, letters_marked, open_design, open_phone, open_sample, pick, plant, remove, score,
  see_report, see_result, select, watch_link_to_end, words_planted,
}

with test_tabs

const offer = "Where he lost his time"

fn report_on_sample() -> BrowserTab {
  tab = open_sample()
  see_report(tab)
  tab
}

fn report_rows(tab: BrowserTab) -> List<Text> { tab.texts(css(".costs button")) }

fn detour_beads(tab: BrowserTab) -> List<Int> {
  (beads_marked(tab, "opening") + beads_marked(tab, "detour")).sorted()
}

test "the report lists every vine with its cost, highest first" {
  tab = report_on_sample()
  expect report_rows(tab).join(", ")
    == "JAGUAR +81, CARAFE +71, RAJA +63, AURA +52, KARMA +47, PARADE +32, MAROON +32, ALTAR +28, "
      + "SITAR +25, AURORA +22, JASPER +17, BAZAAR +16, AROMA +12, RAJAH +11, ORANGE +10, DEAR +9, "
      + "JUNGLE 0, JOYFUL 0"
  expect score(tab) == "528" and letters_marked(tab, "name") == "AJNRU"
}

test "picking a vine, in the list or on the hand, marks just the beads of its detours" {
  tab = report_on_sample()
  if each(true, false) { pick(tab, "DEAR") } else { select(tab, "Thumb") }
  expect tab.texts(css(".picked h2")) == ["Thumb: DEAR, +9"]
  expect tab.texts(css(".costs [aria-pressed=true]")) == ["DEAR +9"]
  expect detour_beads(tab) == [1, 2, 3, 84, 85] and beads_marked(tab, "opening") == [2]
  expect tab.count(css(".bead.is-plain")) == 97 - 5 and tab.count(css(".trail")) == 0
  expect not tab.is_visible("No detour starts here.") and tab.is_visible("Watch")

  pick(tab, "JAGUAR")
  expect detour_beads(tab).size == 17
  pick(tab, "JUNGLE")
  expect tab.is_visible("No detour starts here.") and tab.count(css(".bead.is-plain")) == 97
  expect not tab.is_visible("Watch")
}

fn letters_shaded(tab: BrowserTab, shade: Str) -> Text {
  tab.texts(css(".bead[data-shade={shade}]")).join("")
}

test "the costliest vines are the thickest and darkest" {
  tab = report_on_sample()
  expect letters_shaded(tab, "darkest") == "JAGUAR" + "CARAFE" + "RAJA"
  expect letters_shaded(tab, "deep") == "PARADE" + "MAROON" + "AURA" + "KARMA" + "ALTAR"
  expect letters_shaded(tab, "faint") == "JUNGLE" + "JOYFUL"
  for (shade, vines) in [("darkest", 3), ("deep", 5), ("light", 8), ("faint", 2)] {
    expect tab.count(css(".stem[data-shade={shade}]")) == vines
    expect tab.count(css(".swatch[data-shade={shade}]")) == vines
  }
}

test "the report on a name that can be finished from either end adds up to its score" {
  tab = open_design(anna)
  see_report(tab)
  expect report_rows(tab)[..3] == ["NOMAD +40", "AFAR +25", "BANANA +24"] and score(tab) == "217"
  shown = tab.texts(css(".costs strong")).filter_map(cost => cost.replace("−", "-").to_int())
  expect shown.size == 18 and shown.sum() == 217
}

fn shows_nothing_of_the_report(tab: BrowserTab) -> Bool {
  not tab.is_visible(offer) and tab.count(css(".costs, [data-shade], .is-opening, .is-detour")) == 0
}

test "a friend gets the report only once the computer groom has finished" {
  tab = open_tab("/?henna={sam}")
  expect shows_nothing_of_the_report(tab) and tab.count(css(".bead.is-plain")) == 97
  for button in ["Show me where", "Watch the groom search"] {
    tab.click(button)
    expect shows_nothing_of_the_report(tab)
  }

  tab.click("Skip to the end")
  expect score(tab) == "363"
  tab.click(offer)
  expect report_rows(tab)[..3] == ["SPLASH +76", "PASS +65", "BRASS +58"]
  expect report_rows(tab)[14..] == ["BASALT +6", "ASSET +6", "FIESTA +6", "QUASAR −1"]
  pick(tab, "SPLASH")
  expect tab.texts(css(".picked button")) == ["Watch"]
}

test "the sample's report is offered on his last step, and not before" {
  tab = open_tab("/")
  tab.click("Watch the groom search")
  tab.type("Steps played", "888")
  expect shows_nothing_of_the_report(tab)
  tab.type("Steps played", "889")
  tab.click(offer)
  pick(tab, "JAGUAR")
  expect report_rows(tab)[0] == "JAGUAR +81" and tab.texts(css(".picked button")) == ["Watch"]
  tab.click("Hide a name of your own")
  expect tab.is_visible("Begin")
}

test "Change goes back to the design with that vine selected, just that once" {
  (word, vine) = each(("JAGUAR", "Swirl 1"), ("JUNGLE", "Swirl 6"))
  tab = report_on_sample()
  pick(tab, word)
  tab.click("Change {word}")
  expect tab.texts(css(".picker h2")) == [vine] and tab.is_disabled("Undo")
  see_report(tab)
  pick(tab, word)
  tab.click("Back to the design")
  expect tab.texts(css(".picker h2")) == ["Thumb"]
}

test "Change doesn't undo what another tab did, or bring back a design that it removed" {
  first = report_on_sample()
  pick(first, "JAGUAR")
  second = open_tab("/")
  is_removed = each(false, true)
  if is_removed {
    remove(second, "ARJUN")
  } else {
    second.click("Carry on with ARJUN")
    plant(second, "Thumb", "mint")
  }

  first.click("Change JAGUAR")
  expect first.is_visible(if is_removed { "Begin" } else { "Thumb: MINT" })
  expect not first.is_visible("Carry on with ARJUN")
}

test "looking at the report changes no step, score, design, best or link, nor Auntie's target" {
  tab = open_sample()
  words = words_planted(tab)
  see_result(tab)
  before = all_that_is_kept(tab)
  tab.click(offer)
  for word in ["JAGUAR", "BAZAAR"] {
    pick(tab, word)
    tab.click("Watch")
    wait(5s)
  }

  tab.click("Back to the result")
  expect all_that_is_kept(tab) == before
  tab.click("Back to the design")
  expect words_planted(tab) == words and tab.is_disabled("Undo")
}

// The result's figures, the link to the design, and everything that's saved.
fn all_that_is_kept(tab: BrowserTab) -> List<Text> {
  wait(1s)
  tab.click("Copy a link, so a friend can search it")
  tab.texts(css(".score, .attempts, .rival, .record"))
    + [tab.value("Steps played"), tab.address(), tab.copied() else panic("nothing was copied")]
    + tab.stored_keys(:local).filter_map(key => tab.stored(:local, key))
}

test "the report can be opened, read and closed with the keyboard" {
  tab = open_sample()
  see_result(tab)
  tab.press_in(offer, "enter")
  expect tab.is_focused(css(".report h1"))
  for key in ["tab", "tab", "enter"] { tab.press(key) }
  expect tab.texts(css(".picked h2")) == ["Swirl 4: CARAFE, +71"]
  tab.press_in("Thumb: DEAR, +9", "space")
  expect detour_beads(tab).size == 5
  tab.press_in("Back to the result", "enter")
  expect tab.is_visible("He found ARJUN") and tab.is_focused(offer)
}

test "the rules explain detours and costs" {
  tab = report_on_sample()
  tab.click("How he searches")
  expect tab.has_text(role(:dialog), "A detour begins when he reads the name’s first letter")
  expect tab.has_text(role(:dialog), "A vine’s cost is the steps of its detours")
}

fn is_in_view(tab: BrowserTab, target: Str) -> Bool {
  box = tab.bounding_box(target)
  box.y >= 0.0 and box.y + box.height <= 640.0
}

// MAMMAL is as wide as a word gets.
test "on a phone, the report fits, and the hand comes into view whenever it changes" {
  set_time_limit(120s)
  tab = open_phone(each(320, 360), 640)
  tab.visit("/?henna={code.encode(sample.arjun.design).replace("MAROON", "MAMMAL")}")
  watch_link_to_end(tab)
  for target in [offer, css(".costs .word", text: "JUNGLE"), css(".costs .word", text: "MAMMAL")] {
    wait(1s)
    tab.tap(target)
    expect is_in_view(tab, css(".board"))
    expect not tab.overflows_horizontally(css("html, .report, .costs button"))
  }

  wait(1s)
  tab.tap("Watch")
  expect tab.is_visible("MAMMAL’s longest detour") and is_in_view(tab, css(".board"))
  wait(10s)
  tab.tap("How he searches")
  expect is_in_view(tab, css(".rules h2"))
}

test "clicking at random from the report never breaks the page" {
  set_time_limit(120s)
  tab = report_on_sample()
  pick(tab, "JAGUAR")
  if each(false, true) { tab.click("Watch") }
  tab.run_random_steps(30)
}
