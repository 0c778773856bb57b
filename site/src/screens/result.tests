import test_tabs { css, wait }
import ../player { open_sample, see_result }

test "Auntie's score arrives after a moment, even if the player leaves and comes back"
    with test_tabs {
  tab = open_sample()
  see_result(tab)
  expect tab.is_visible("Auntie is drawing a design of her own…")
  tab.click("Back to the design")
  see_result(tab)
  wait(1s)
  expect tab.has_text(css(".rival"), "Auntie’s design costs him 403. You beat her by 125!")
}
