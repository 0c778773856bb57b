import test_tabs { css, wait }
import ../test_helpers/player { begin, fill_bare_vines, open_sample, see_result }

with test_tabs

test "Auntie's score arrives after a moment, even if the player leaves and comes back" {
  tab = open_sample()
  see_result(tab)
  expect tab.is_visible("Auntie is drawing a design of her own…")
  tab.click("Back to the design")
  see_result(tab)
  wait(1s)
  expect tab.has_text(css(".rival"), "Auntie’s design costs him 403. You beat her by 125!")
}

test "Auntie's score for a name is always the same" {
  (name, hers) = each(("Sam", 363), ("Anna", 217), ("Muralidharan", 299))
  tab = begin(name)
  tab.click("Choose for me")
  fill_bare_vines(tab)
  see_result(tab)
  wait(1s)
  expect tab.has_text(css(".rival"), "Auntie’s design costs him {hers}.")
}
