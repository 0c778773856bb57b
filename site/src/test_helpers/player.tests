// Steps and questions that the page tests share.
import test_tabs { BrowserTab, css, open_blank_tab, open_tab }
import ../code
import ../hand
import ../sample

// Its page isn't loaded yet, so that its storage can be set up first.
pub fn open_phone(width: Int, height: Int) -> BrowserTab {
  tab = open_blank_tab()
  tab.add_touch_screen()
  tab.resize(width, height)
  tab
}

pub const name_field = "Whose name will you hide?"

pub fn enter_name(tab: BrowserTab, name: Str) {
  tab.type(name_field, name)
  tab.click("Begin")
}

pub fn begin(name: Str) -> BrowserTab {
  tab = open_tab("/")
  enter_name(tab, name)
  tab
}

// The name mustn't have a design yet.
pub fn hide_anywhere(tab: BrowserTab, name: Str) {
  enter_name(tab, name)
  tab.click("Choose for me")
}

// Goes on to another name. If there's no design for it, the page is left to choose a hiding place.
pub fn turn_to(tab: BrowserTab, name: Str) {
  tab.click("Another name")
  enter_name(tab, name)
  if tab.is_visible("Choose for me") { tab.click("Choose for me") }
}

// Opens a saved design in a new tab.
pub fn carry_on_with(name: Str) -> BrowserTab {
  tab = open_tab("/")
  tab.click("Carry on with {name}")
  tab
}

pub fn names_listed(tab: BrowserTab) -> List<Text> {
  tab.texts(css(".drafts .link")).map(link => link.replace("Carry on with ", ""))
}

pub fn remove(tab: BrowserTab, name: Str) {
  tab.click("Remove {name}")
  tab.click("Remove")
}

// Hides SAM from the left of the ring up into the thumb.
pub fn pick_sams_beads(tab: BrowserTab) {
  for bead in ["Left of the ring, bead 5", "Thumb, bead 4", "Thumb, bead 3"] { tab.click(bead) }
}

// A path for three letters, on three vines.
pub const swirls = ["Swirl 1, bead 2", "Swirl 2, bead 1", "Swirl 3, bead 1"]

pub fn hide_on_swirls(name: Str) -> BrowserTab {
  tab = begin(name)
  for bead in swirls { tab.click(bead) }
  tab
}

pub fn trace_sam() -> BrowserTab {
  tab = begin("Sam")
  pick_sams_beads(tab)
  tab
}

// The letters of the beads that have this mark, in alphabetical order.
pub fn letters_marked(tab: BrowserTab, mark: Str) -> Text {
  tab.texts(css(".bead.is-{mark}")).sorted().join("")
}

// The numbers of the beads that have this mark.
pub fn beads_marked(tab: BrowserTab, mark: Str) -> List<Int> {
  List
    .filled_by(97, bead => Int(bead))
    .filter(
      bead => tab.count(css(".bead.is-{mark}[transform='translate({hand.points[bead].svg()})']"))
        == 1
    )
}

// The labels of the beads that have this mark, such as "Thumb, bead 4".
pub fn places_marked(tab: BrowserTab, mark: Str) -> List<Text> {
  beads_marked(tab, mark).map(bead => hand.bead_label(Size(bead)))
}

pub fn name_shown(tab: BrowserTab) -> Text { tab.texts(css(".verdict strong"))[0].cut(' ').0 }

// The word on each vine, or "bare". A word that's only being tried on the hand isn't among them.
pub fn words_planted(tab: BrowserTab) -> List<Text> {
  hand.curves.map(curve => {
    label = tab.name_of(css(".vine-button[aria-label^='{curve.label}:']"))
    Text(label[curve.label.size + 2..])
  })
}

// The design as it's written in a link, such as "SAM-PUMA--…".
pub fn line_shown(tab: BrowserTab) -> Text {
  "{name_shown(tab)}-" + words_planted(tab).join("-").replace("bare", "")
}

pub fn select(tab: BrowserTab, vine: Str) { tab.click(css(".vine-button[aria-label^='{vine}:']")) }

pub fn plant(tab: BrowserTab, vine: Str, word: Str) {
  select(tab, vine)
  tab.type("Search the words", word)
  tab.press_in("Search the words", "enter")
}

// The button's label counts the vines, so it's found by the words that don't change.
pub fn fill_bare_vines(tab: BrowserTab) { tab.click(css("footer > button", showing: "at random")) }

// SAM runs from the end of ROSES to the end of PUMA, and up the thumb. The other vines are bare.
pub fn plant_sam() -> BrowserTab {
  tab = trace_sam()
  plant(tab, "Thumb", "puma")
  plant(tab, "Left of the ring", "roses")
  tab
}

// The score on the groom's screen.
pub fn score(tab: BrowserTab) -> Text { tab.texts(css(".score strong")).join("") }

// Opens the first screen's design as the player's own, which scores 528.
pub fn open_sample() -> BrowserTab { open_design(code.encode(sample.arjun.design)) }

pub fn see_result(tab: BrowserTab) {
  tab.click("Send in the groom")
  tab.click("Skip to the end")
}

// Gives up on a friend's design, and watches the groom search it to the end.
pub fn watch_link_to_end(tab: BrowserTab) {
  for button in ["Show me where", "Watch the groom search", "Skip to the end"] { tab.click(button) }
}

// Opens a line such as "SAM-PUMA--…" as the player's own design.
pub fn open_design(line: Str) -> BrowserTab {
  tab = open_tab("/")
  tab.store(:local, "design", "\"{line}\"")
  tab.click("Carry on with {line.cut('-').0}")
  tab
}

pub fn see_report(tab: BrowserTab) {
  see_result(tab)
  tab.click("Where he lost his time")
}

// Picks a vine from the report's list.
pub fn pick(tab: BrowserTab, word: Str) { tab.click(css(".costs .word", text: word)) }
