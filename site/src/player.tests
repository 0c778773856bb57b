// Steps and questions that the page tests share.
import test_tabs { BrowserTab, css, open_tab }
import ./code
import ./hand
import ./sample

pub fn begin(name: Str) -> BrowserTab {
  tab = open_tab("/")
  tab.type("Whose name will you hide?", name)
  tab.click("Begin")
  tab
}

// Goes on to another name. If there's no design for it, the page is left to choose a hiding place.
pub fn turn_to(tab: BrowserTab, name: Str) {
  tab.click("Another name")
  tab.type("Whose name will you hide?", name)
  tab.click("Begin")
  if tab.is_visible("Choose for me") { tab.click("Choose for me") }
}

pub fn names_listed(tab: BrowserTab) -> List<Text> {
  tab.texts(css(".drafts .link")).map(link => link.replace("Carry on with ", ""))
}

pub fn remove(tab: BrowserTab, name: Str) {
  tab.click("Remove {name}")
  tab.click("Remove")
}

// Hides SAM from the left of the ring up into the thumb.
pub fn pick_sams_beads(tab: BrowserTab) {
  for bead in ["Left of the ring, bead 5", "Thumb, bead 4", "Thumb, bead 3"] { tab.click(bead) }
}

pub fn trace_sam() -> BrowserTab {
  tab = begin("Sam")
  pick_sams_beads(tab)
  tab
}

// The letters of the beads that have this mark, in alphabetical order.
pub fn letters_marked(tab: BrowserTab, mark: Str) -> Text {
  tab.texts(css(".bead.is-{mark}")).sorted().join("")
}

// The numbers of the beads that have this mark.
pub fn beads_marked(tab: BrowserTab, mark: Str) -> List<Int> {
  List
    .filled_by(97, bead => Int(bead))
    .filter(
      bead => tab.count(css(".bead.is-{mark}[transform='translate({hand.points[bead].svg()})']"))
        == 1
    )
}

pub fn name_shown(tab: BrowserTab) -> Text { tab.texts(css(".verdict strong"))[0].cut(' ').0 }

// The word on each vine, or "bare". A word that's only being tried on the hand isn't among them.
pub fn words_planted(tab: BrowserTab) -> List<Text> {
  hand.curves.map(curve => {
    label = tab.name_of(css(".vine-button[aria-label^='{curve.label}:']"))
    Text(label[curve.label.size + 2..])
  })
}

pub fn select(tab: BrowserTab, vine: Str) { tab.click(css(".vine-button[aria-label^='{vine}:']")) }

pub fn plant(tab: BrowserTab, vine: Str, word: Str) {
  select(tab, vine)
  tab.type("Search the words", word)
  tab.press_in("Search the words", "enter")
}

// SAM runs from the end of ROSES to the end of PUMA, and up the thumb. The other vines are bare.
pub fn plant_sam() -> BrowserTab {
  tab = trace_sam()
  plant(tab, "Thumb", "puma")
  plant(tab, "Left of the ring", "roses")
  tab
}

// The score on the groom's screen.
pub fn score(tab: BrowserTab) -> Text { tab.texts(css(".score strong")).join("") }

// Opens the first screen's design as the player's own, which scores 528.
pub fn open_sample() -> BrowserTab { open_design(code.encode(sample.arjun.design)) }

pub fn see_result(tab: BrowserTab) {
  tab.click("Send in the groom")
  tab.click("Skip to the end")
}

// Opens a line such as "SAM-PUMA--…" as the player's own design.
pub fn open_design(line: Str) -> BrowserTab {
  tab = open_tab("/")
  tab.store(:local, "design", "\"{line}\"")
  tab.click("Carry on with {line.cut('-').0}")
  tab
}

pub fn see_report(tab: BrowserTab) {
  see_result(tab)
  tab.click("Where he lost his time")
}

// Picks a vine from the report's list.
pub fn pick(tab: BrowserTab, word: Str) { tab.click(css(".costs .word", text: word)) }
