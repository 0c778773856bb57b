import test_tabs { css, open_tab }

test "the hand shows a letter on every bead, with the name picked out" with test_tabs {
  tab = open_tab("/")
  expect tab.texts(css(".bead")).join("").size == 97
  expect tab.texts(css(".bead.is-name")).sorted() == ["A", "J", "N", "R", "U"]
}
