// Each name's best design: which one is saved, and how the result offers it back.
import random
import test_tabs { BrowserTab, css }
import ./design { Design }
import ./sample
import ./test_helpers/designs { read_design }
import ./test_helpers/player {
  line_shown, open_design, open_sample, plant, plant_sam, score, see_result, trace_sam,
  words_planted,
}
import ./words

with test_tabs

test "a worse design doesn't replace the best, which can be brought back" {
  tab = open_sample()
  see_result(tab)
  expect tab.texts(css(".record")) == ["That’s your best for ARJUN."]
  tab.click("Back to the design")
  plant(tab, "Thumb", "mint")
  see_result(tab)
  expect score(tab) == "510"
  expect tab.is_visible("Bring it back") and tab.has_text(css(".record"), "ARJUN is 528.")
  tab.click("Bring it back")
  expect tab.is_visible("Thumb: DEAR")
}

test "a better design becomes the best" {
  tab = open_sample()
  plant(tab, "Thumb", "mint")
  see_result(tab)
  tab.click("Back to the design")
  tab.click("Undo")
  see_result(tab)
  tab.reload()
  tab.click("Carry on with ARJUN")
  plant(tab, "Thumb", "mint")
  see_result(tab)
  expect tab.has_text(css(".record"), "ARJUN is 528.")
}

test "one more step is enough to become the best, but a tie isn't" {
  (vine, word, best, kept) = each(
    ("Little finger", "arena", 529, "Little finger: ARENA"),
    ("Thumb", "pear", 528, "Thumb: DEAR"),
  )
  tab = open_sample()
  see_result(tab)
  tab.click("Back to the design")
  plant(tab, vine, word)
  see_result(tab)
  expect score(tab) == "{best}"
  tab.click("Back to the design")
  plant(tab, "Thumb", "mint")
  see_result(tab)
  expect tab.has_text(css(".record"), "ARJUN is {best}.")
  tab.click("Bring it back")
  expect tab.is_visible(kept)
}

test "each name has a best of its own, which another tab's designs don't disturb" {
  first = open_sample()
  see_result(first)
  second = plant_sam()
  second.click("Fill 16 bare vines at random")
  see_result(second)
  expect second.texts(css(".record")) == ["That’s your best for SAM."]
  expect first.texts(css(".record")) == ["That’s your best for ARJUN."]

  third = open_sample()
  plant(third, "Thumb", "mint")
  see_result(third)
  expect third.has_text(css(".record"), "ARJUN is 528.")
}

test "a tab that's showing a result hears of a better design from another" {
  first = open_sample()
  plant(first, "Thumb", "mint")
  see_result(first)
  expect first.texts(css(".record")) == ["That’s your best for ARJUN."]
  see_result(open_sample())
  expect score(first) == "510" and first.has_text(css(".record"), "ARJUN is 528.")
}

test "bringing the best back can be undone, even if another tab has turned to another name" {
  first = open_sample()
  see_result(first)
  first.click("Back to the design")
  plant(first, "Thumb", "mint")
  see_result(first)
  _ = trace_sam()
  first.click("Bring it back")
  expect first.is_visible("Thumb: DEAR")
  first.click("Undo")
  expect first.is_visible("Thumb: MINT")
}

test "a tie isn't called the best, and the earlier design can be brought back" {
  tab = open_sample()
  see_result(tab)
  expect score(tab) == "528" and tab.texts(css(".record")) == ["That’s your best for ARJUN."]
  tab.click("Back to the design")
  plant(tab, "Thumb", "pear")
  see_result(tab)
  expect score(tab) == "528"
  expect tab.texts(css(".record"))
    == ["That ties your best for ARJUN. The earlier design is the one that’s saved. Bring it back"]
  tab.click("Bring it back")
  expect tab.is_visible("Thumb: DEAR")
  see_result(tab)
  expect tab.texts(css(".record")) == ["That’s your best for ARJUN."]
}

// The sample, with one word changed. Two of these tie.
table Entry | vine: Str       | word: Str | score: Int {
  lower     | "Thumb"         | "mint"    | 510
  sample    | "Thumb"         | "dear"    | 528
  tied      | "Thumb"         | "pear"    | 528
  higher    | "Little finger" | "arena"   | 529
}

test "a design is called the best just when it's the saved one, and otherwise that's offered" {
  set_time_limit(120s)
  first = each(Entry.all)
  tab = open_sample()
  var best = first
  for entry in [first] + Entry.all.list() {
    if entry.score > best.score { best = entry }
    open_sample().close()
    plant(tab, entry.vine, entry.word)
    line = line_shown(tab)
    see_result(tab)
    expect score(tab) == "{entry.score}"
    is_saved = tab.stored(:local, "records")?.contains(line) == true
    expect is_saved == (entry == best)
    expect tab.is_visible("That’s your best for ARJUN.") == is_saved
    expect tab.has_text(css(".record"), "ties") == (not is_saved and entry.score == best.score)
    tab.click(if is_saved { "Back to the design" } else { "Bring it back" })
    expect tab.is_visible("{best.vine}: {best.word.upper_ascii()}")
  }
}

// Opens a design that's also the best for its name, as it might be in an old save.
fn open_best(best: Design) -> BrowserTab {
  tab = open_design(code.encode(best))
  see_result(tab)
  expect tab.texts(css(".record")) == ["That’s your best for {best.name}."]
  tab.click("Back to the design")
  tab
}

test "a tied best that has a dropped word says so, and comes back whole" {
  tab = open_best(sample.arjun.design.with_word(0, "BEEF"))
  plant(tab, "Thumb", "bees")
  see_result(tab)
  told = "That ties your best for ARJUN. The earlier design is the one that’s saved. "
    + "It has BEEF, which is no longer on the word list."
  expect tab.texts(css(".record")) == ["{told} Bring it back"]
  tab.click("Bring it back")
  expect tab.is_visible("Thumb: BEEF")
  see_result(tab)
  expect score(tab) == "510"
}

test "a higher best lists its dropped words in the order of Next vine" {
  tab = open_best(sample.arjun.design.with_word(0, "WINE").with_word(13, "BEEF"))
  plant(tab, "Middle finger", "violet")
  see_result(tab)
  told = "Your best for ARJUN is 438. It has WINE and BEEF, which are no longer on the word list."
  expect score(tab) == "406" and tab.texts(css(".record")) == ["{told} Bring it back"]
}

// Any of these can take the place of the sample's word, and all of them together score badly.
const old_words = "ARJUN-JINX--JINXED-LAGER-TIPSY---AFFAIR------BEEF-FEUD--UNWED-LONELY"

fn sample_with_old_words(vines: [Int]) -> Design {
  var changed = sample.arjun.design
  for vine in vines {
    _ = changed.plant(Size(vine), read_design(old_words).planted[vine] else "")
  }

  changed
}

test "the offer names just the dropped words that pressing it puts on the hand" {
  set_time_limit(120s)
  count = each(0..=5)
  var vines = [0, 2, 3, 4, 7, 13, 14, 16, 17].list(), rng = random.new(count)
  rng.shuffle(edit vines)
  open_best(sample_with_old_words(vines[..count])).close()
  tab = open_design(code.encode(sample_with_old_words(vines)))
  see_result(tab)
  told = tab.texts(css(".record"))[0].replace(",", "").words().list().map(word => Text(word))
  tab.click("Bring it back")
  returned = words_planted(tab).filter(word => words.dropped.has(word))
  expect returned.size == count and told.filter(word => words.dropped.has(word)) == returned
  expect told.has("longer") == (count > 0)
}
