import test_tabs { css, wait }
import ../player { open_sample, plant, score, see_result }

test "Auntie's score arrives after a moment, even if the player leaves and comes back"
    with test_tabs {
  tab = open_sample()
  see_result(tab)
  expect tab.is_visible("Auntie is drawing a design of her own…")
  tab.click("Back to the design")
  see_result(tab)
  wait(1s)
  expect tab.has_text(css(".rival"), "Auntie’s design costs him 403. You beat her by 125!")
}

test "a tie isn't called the best, and the earlier design can be brought back" with test_tabs {
  tab = open_sample()
  see_result(tab)
  expect score(tab) == "528" and tab.texts(css(".record")) == ["That’s your best for ARJUN."]
  tab.click("Back to the design")
  plant(tab, "Thumb", "pear")
  see_result(tab)
  expect score(tab) == "528"
  expect tab.texts(css(".record"))
    == ["That ties your best for ARJUN. The earlier design is the one that’s saved. Bring it back"]
  tab.click("Bring it back")
  expect tab.is_visible("Thumb: DEAR")
  see_result(tab)
  expect tab.texts(css(".record")) == ["That’s your best for ARJUN."]
}
