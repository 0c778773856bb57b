// The page as a whole. Each screen has its own tests, in screens/.
import test_tabs { css, open_tab, wait }
import ./test_helpers/player {
  begin, fill_bare_vines, name_field, open_sample, pick_sams_beads, score, see_result,
  words_planted,
}

with test_tabs

test "the first game in README.md goes as it says" {
  tab = begin("Sam")
  tab.hover("Left of the ring, bead 5")
  expect tab.has_text(css(".lateness"), "He reads 175 beads before this one")
  pick_sams_beads(tab)
  expect words_planted(tab).filter(word => word != "bare") == ["MAMA", "RINGS"]
  tab.click("Search the words")
  for _ in 0..16 { tab.press("enter") }
  expect tab.texts(css(".verdict p")) == ["SAM appears exactly once.", "50 false starts"]
  see_result(tab)
  wait(1s)
  expect score(tab) == "317" and tab.has_text(css(".rival"), "Auntie’s design costs him 363.")
  tab.click("Where he lost his time")
  rows = tab.texts(css(".costs button"))
  expect rows[0] == "GRASSY +60" and rows[17] == "RINGS 0"
}

test "each screen fits a phone, and opens with the hand in view" {
  tab = open_tab("/")
  tab.resize(360, 640)
  tab.type(name_field, "Muralidharan")
  for button in ["Begin", "Choose for me", "Next vine"] {
    tab.click(button)
    expect not tab.overflows_horizontally(css("html"))
  }

  fill_bare_vines(tab)
  tab.click("Send in the groom")
  wait(1s)
  expect not tab.overflows_horizontally(css("html"))
  expect tab.bounding_box(css(".board")).y >= 0.0
}

test "clicking and typing at random never breaks the page" {
  set_time_limit(120s)
  tab = if each(true, false) { open_sample() } else { begin("Anna") }
  tab.run_random_steps(80)
}
