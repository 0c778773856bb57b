// The page as a whole. Each screen has its own tests, in screens/.
import test_tabs { css, open_tab, wait }
import ./test_helpers/player { begin, fill_bare_vines, name_field, open_sample }

with test_tabs

test "each screen fits a phone, and opens with the hand in view" {
  tab = open_tab("/")
  tab.resize(360, 640)
  tab.type(name_field, "Muralidharan")
  for button in ["Begin", "Choose for me", "Next vine"] {
    tab.click(button)
    expect not tab.overflows_horizontally(css("html"))
  }

  fill_bare_vines(tab)
  tab.click("Send in the groom")
  wait(1s)
  expect not tab.overflows_horizontally(css("html"))
  expect tab.bounding_box(css(".board")).y >= 0.0
}

test "clicking and typing at random never breaks the page" {
  set_time_limit(120s)
  tab = if each(true, false) { open_sample() } else { begin("Anna") }
  tab.run_random_steps(80)
}
