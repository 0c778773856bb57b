// What people have saved or sent must always open, with the same score. If one of these tests
// fails, undo the change that broke it, and leave the test as it is.
import codec
import sha256
import test_tabs { css, open_blank_tab, open_tab }
import ./code
import ./hand
import ./test_helpers/player { line_shown, plant, score, see_result, watch_link_to_end }

// The words that designs may have. Add new ones at the end, once they're in words.txt.
const promised: Str = embed "promised_words.txt"

fn checksum(text: Str) -> Text { codec.hex(sha256.sha256(text)) }

// Whether a saved design can have this word, on the first vine that's as long.
fn opens(word: Str) -> Bool {
  vine = hand.curves.find_where(curve => curve.points.size == word.size) else return false
  code.decode("SAM" + "-".repeat(vine + 1) + word + "-".repeat(17 - vine)) is not none
}

test "no word that a design may have is ever lost" {
  expect promised.words().list().filter(word => not opens(word)) == []
}

test "the promised words weren't edited along with the built-in ones" {
  expect checksum(promised.words().list()[..4163].join(" "))
    == "44ea975387259bdbe0bab75db826c7520869f8c0e11bac098e14caf5da696d54"
}

test "the hand's vines, the beads that join and the groom's rounds never change" {
  lists = [hand.layout.vine_of] + hand.layout.neighbors + hand.starts.map(start => start.round)
  expect checksum(lists.map(list => list.map(number => "{number}").join(",")).join(" "))
    == "733a7d42fc4192bb0ee2a156d8fae7cfaa8c17b85d11f3018d340d6f77fbd6a2"
}

const first_words = "DEAR-BAZAAR-PARADE-AROMA-RAJAH-JAGUAR-MAROON-JASPER-CARAFE-AURORA-JUNGLE-"
const arjun = "ARJUN-{first_words}JOYFUL-SITAR-RAJA-AURA-KARMA-ALTAR-VIOLET"

test "a link that was sent in January 2027 opens, with the same score" with test_tabs {
  tab = open_tab("/?henna={arjun}")
  expect tab.is_visible("Can you find ARJUN?")
  watch_link_to_end(tab)
  expect score(tab) == "515"
}

test "a design, a draft and a best from January 2027 open, with the same score" with test_tabs {
  tab = open_blank_tab()
  tab.store(:local, "design", `"SAM-PUMA---------------ROSES--"`)
  tab.store(:local, "drafts", `{"by_name":{"ARJUN":"` + arjun + `"}}`)
  tab.store(:local, "records", `{"best_by_name":{"ARJUN":"` + arjun + `"}}`)
  tab.visit("/")
  tab.click("Carry on with SAM")
  expect tab.is_visible("Thumb: PUMA") and tab.is_visible("Left of the ring: ROSES")
  tab.click("Another name")
  tab.click("Carry on with ARJUN")
  expect tab.is_visible("Lower wrist: VIOLET")
  plant(tab, "Thumb", "mint")
  see_result(tab)
  expect tab.has_text(css(".record"), "Your best for ARJUN is 515.")
}

// Between them, these have all twelve of the words that were dropped in January 2027.
const with_eight_dropped = "ARJUN-DEAR-BAZAAR-JINXED-LAGER-TIPSY-JAGUAR-MAROON-AFFAIR-CARAFE-"
  + "AURORA-JUNGLE-JOYFUL-SITAR-BEEF-FEUD-KARMA-UNWED-LONELY"

const with_four_dropped = "ARJUN-JINX-BAZAAR-LAMENT-AROMA-RAJAH-JAGUAR-MAROON-JASPER-CARAFE-"
  + "AURORA-JUNGLE-JOYFUL-SITAR-VEAL-WINE-KARMA-ALTAR-ORANGE"

test "a link with words that have since been dropped opens, with the same score" with test_tabs {
  (line, scored) = each((with_eight_dropped, "310"), (with_four_dropped, "376"))
  tab = open_tab("/?henna={line}")
  expect tab.texts(css(".bead")).join("") == line["ARJUN".size..].replace("-", "")
  watch_link_to_end(tab)
  expect score(tab) == scored
}

test "a design, a draft and a best with dropped words open, with the same scores" with test_tabs {
  tab = open_blank_tab()
  tab.store(:local, "design", `"SAM-PUMA-AFFAIR--------------ROSES--"`)
  tab.store(:local, "drafts", `{"by_name":{"ARJUN":"` + with_eight_dropped + `"}}`)
  tab.store(:local, "records", `{"best_by_name":{"ARJUN":"` + with_four_dropped + `"}}`)
  tab.visit("/")
  tab.click("Carry on with SAM")
  expect tab.is_visible("Index finger: AFFAIR")
  tab.click("Another name")
  tab.click("Carry on with ARJUN")
  expect line_shown(tab) == with_eight_dropped
  see_result(tab)
  expect score(tab) == "310" and tab.has_text(css(".record"), "Your best for ARJUN is 376.")
  tab.click("Bring it back")
  expect line_shown(tab) == with_four_dropped
}
