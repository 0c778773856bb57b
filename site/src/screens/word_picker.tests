import random
import test_tabs { BrowserTab, css, open_tab, wait }
import ../hand
import ../pattern { Vine }
import ../test_helpers/player { open_sample, plant, plant_sam, select, trace_sam, words_planted }

with test_tabs

test "the word list says what each word would do" {
  tab = plant_sam()
  select(tab, "Index finger")
  tab.type("Search the words", "seesaw")
  expect tab.texts(css(".lure")) == ["SA…", "S…"]
  tab.type("Search the words", "samosa")
  expect tab.texts(css(".harm")) == ["2 copies"]
  tab.type("Search the words", "zzzz")
  expect tab.is_visible("No built-in word for this vine has those letters.")
  select(tab, "Thumb")
  tab.type("Search the words", "lace")
  expect tab.texts(css(".harm")) == ["no SAM"]
}

test "a word's three longest false starts are shown, and the rest are counted" {
  tab = open_sample()
  select(tab, "Swirl 3")
  tab.type("Search the words", "jasper")
  expect tab.texts(css(".lure")) == ["ARJ…", "ARJ…", "ARJ…"] and tab.texts(css(".more")) == ["+2"]
}

test "a word that's pointed at is tried on the hand, but isn't kept" {
  tab = plant_sam()
  select(tab, "Index finger")
  tab.type("Search the words", "garden")
  tab.hover(css(".choice"))
  expect tab.texts(css(".bead"))[4..10].join("") == "GARDEN"
  tab.hover("Another name")
  expect tab.texts(css(".bead"))[4..10].join("") == ""
}

test "the arrow keys try words on the hand, until the search is left" {
  tab = plant_sam()
  select(tab, "Index finger")
  tab.press_in("Search the words", "down")
  expect tab.texts(css(".bead"))[4..10].join("") == tab.texts(css(".word"))[1]
  tab.focus("Another name")
  expect tab.texts(css(".bead"))[4..10].join("") == ""
}

test "the arrows go round the vines in both directions" {
  tab = plant_sam()
  select(tab, "Thumb")
  tab.click("Previous vine")
  expect tab.texts(css(".picker h2")) == ["Lower wrist"]
  tab.click("Next vine")
  expect tab.texts(css(".picker h2")) == ["Thumb"]
}

fn row_of(word: Str) -> Text { css(".word", text: word) }

test "a double click plants one word, in one step of Undo" {
  tab = trace_sam()
  expect tab.texts(css(".word"))[..4] == ["ASSIST", "BASALT", "QUASAR", "WASABI"]
  tab.double_click(row_of("QUASAR"))
  expect tab.is_visible("Index finger: QUASAR") and tab.is_visible("Middle finger: bare")
  expect tab.texts(css(".picker h2")) == ["Middle finger"]
  expect tab.is_visible("Fill 15 bare vines at random")
  tab.click("Undo")
  expect tab.is_visible("Fill 16 bare vines at random")
}

test "separate clicks or taps on one spot, and Enter pressed again, fill vine after vine" {
  tab = trace_sam()
  is_touch = each(false, true)
  third = css("[role=option]:nth-child(3)")
  for _ in 0..2 {
    if is_touch { tab.tap(third) } else { tab.click(third) }
    wait(1s)
  }

  expect tab.is_visible("Index finger: QUASAR") and tab.is_visible("Middle finger: WASABI")
  tab.press_in("Search the words", "enter")
  tab.press("enter")
  expect tab.is_visible("Fill 12 bare vines at random")
}

type Press = click | double_click | tap | double_tap | enter | held_enter

fn touch(tab: BrowserTab, x: F64, y: F64) {
  tab.finger_down(css("html"), x, y)
  tab.finger_up()
}

// The second tap comes a moment later and a little to one side, on whatever is there by then.
fn double_tap(tab: BrowserTab, target: Str) {
  box = tab.bounding_box(target)
  (x, y) = (box.x + box.width / 2.0, box.y + box.height / 2.0)
  touch(tab, x, y)
  wait(250ms)
  touch(tab, x + 6.0, y + 6.0)
}

fn pick_first_word(tab: BrowserTab, press: Press) {
  first = css("[role=option]:first-child")
  match press {
    :click => tab.click(first)
    :double_click => tab.double_click(first)
    :tap => tab.tap(first)
    :double_tap => double_tap(tab, first)
    :enter => tab.press("enter")
    :held_enter => {
      tab.key_down("enter")
      tab.key_repeat("enter")
      tab.key_up("enter")
    }
  }
}

// Filling a bare vine changes the list, and a word that repeats the name moves it down the screen.
test "however a word is picked, it's the only change, and is one step of Undo" {
  set_time_limit(120s)
  (vine, label, typed) = each(
    (1, "Index finger", ""),
    (1, "Index finger", "samosa"),
    (16, "Upper wrist", "henna"),
    (15, "Left of the ring", "ess"),
  )
  tab = trace_sam()
  select(tab, label)
  tab.type("Search the words", typed)
  before = words_planted(tab)
  var wanted = copy before
  wanted[vine] = tab.texts(css(".word"))[0]
  expect wanted != before

  pick_first_word(tab, each(Press.all))
  expect words_planted(tab) == wanted
  tab.click("Undo")
  expect words_planted(tab) == before
}

test "a double press on a button that opens the word list plants nothing" {
  (away, back) = each(("Another name", "Carry on with SAM"), ("Move the name", "Cancel"))
  tab = trace_sam()
  before = words_planted(tab)
  tab.click(away)
  if each(false, true) { double_tap(tab, back) } else { tab.double_click(back) }
  expect words_planted(tab) == before
}

test "the next vine's list starts at the top" {
  tab = trace_sam()
  first = css("[role=option]:first-child")
  top = tab.bounding_box(first).y
  tab.click(css("[role=option]:nth-child(40)"))
  expect tab.bounding_box(first).y == top
}

fn highlighted(tab: BrowserTab) -> List<Text> { tab.texts(css("[aria-selected=true] .word")) }

fn on_the_hand(tab: BrowserTab, vine: Vine) -> Text {
  tab.texts(css(".bead"))[hand.first_beads[vine]..hand.first_beads[vine + 1]].join("")
}

test "Enter plants the word that the mouse is on, or that an arrow has moved to since" {
  (has_moved_down, word) = each((false, "QUASAR"), (true, "WASABI"))
  tab = trace_sam()
  tab.focus("Search the words")
  tab.hover(row_of("QUASAR"))
  if has_moved_down { tab.press("down") }
  expect highlighted(tab) == [word] and on_the_hand(tab, 1) == word
  tab.press("enter")
  expect tab.is_visible("Index finger: {word}")
}

type Move = point | up | down | leave | search | escape | enter | change_elsewhere

// A session takes a few seconds, so a few long ones are drawn.
test "whatever moved last, a word on trial is the highlighted one, and Enter plants it" {
  set_time_limit(120s)
  var rng = random.new(each(1..=6))
  (tab, other) = (trace_sam(), open_tab("/"))
  other.click("Carry on with SAM")
  tab.focus("Search the words")
  for _ in 0..30 {
    vine = selected_vine(tab)
    words = tab.texts(css(".word"))
    lit = highlighted(tab).first()
    move = Move.all[rng.below(Move.all.size)]
    match move {
      :point => {
        word = words[rng.below(words.size)]
        tab.hover(row_of(word))
        expect highlighted(tab) == [word]
      }
      :up | :down | :escape => tab.press(move.name)
      :leave => tab.hover("Another name")
      :search => tab.type("Search the words", ["", "a", "s"][rng.below(3)])
      :enter => {
        var wanted = words_planted(tab)
        if lit is some(word) { wanted[vine] = word }
        tab.press("enter")
        expect words_planted(tab) == wanted
      }
      // If the word fits there, it leaves this tab's list, which may then have no highlight.
      :change_elsewhere => plant(other, ["Lower wrist", "Upper wrist"][rng.below(2)], lit else "")
    }

    now = selected_vine(tab)
    shown = on_the_hand(tab, now)
    is_on_trial = shown != "" and shown != words_planted(tab)[now]
    if is_on_trial or move is :point | :up | :down { expect highlighted(tab) == [shown] }
    may_have_none = move == :change_elsewhere or (lit is none and move is :leave | :escape | :enter)
    expect highlighted(tab).size == 1 or (may_have_none and highlighted(tab).is_empty())
  }
}

fn selected_vine(tab: BrowserTab) -> Vine {
  label = tab.texts(css(".picker h2"))[0]
  hand.curves.find_where(curve => curve.label == label) else panic("no vine is called {label}")
}
