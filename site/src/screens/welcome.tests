import test_tabs { css, open_tab }
import ../test_helpers/player { hide_anywhere, letters_marked, name_field, trace_sam }

with test_tabs

test "the first screen has a finished hand, and can point out its name" {
  tab = open_tab("/")
  expect tab.texts(css(".bead")).join("").size == 97
  expect letters_marked(tab, "name") == ""
  tab.click("Find it yourself")
  tab.click("Show me where")
  expect letters_marked(tab, "name") == "AJNRU"
}

test "a name that can't be used is explained, until it's retyped" {
  tab = open_tab("/")
  tab.click("Begin")
  expect tab.is_visible("A name needs at least two letters.")
  tab.type(name_field, "q".repeat(12))
  expect not tab.is_visible("A name needs at least two letters.")
  tab.click("Begin")
  expect tab.is_visible("The built-in words can’t hide QQQQQQQQQQQQ. Try another spelling.")
}

const warning = "That link doesn’t hold a finished design. Part of it may be missing."

test "a broken link's warning is gone after hiding a name, and after a reload" {
  tab = open_tab("/?henna=ARJUN-DEAR")
  expect tab.is_visible(warning)
  hide_anywhere(tab, "Sam")
  tab.click("Another name")
  expect tab.is_visible("Begin") and not tab.is_visible(warning)
  tab.reload()
  expect not tab.is_visible(warning)
}

// The buttons are read from the page, so a new way to leave is tried too.
test "a broken link's warning lasts just until the first screen is left, by any of its buttons" {
  set_time_limit(120s)
  tab = trace_sam()
  typed = each("", "Sam", "Omar")
  tab.reload()
  for position in 1..=tab.count(css(".welcome button")) {
    tab.visit("/?henna=ARJUN-DEAR")
    tab.type(name_field, typed)
    tab.focus(name_field)
    for _ in 0..position { tab.press("tab") }
    tab.press("enter")
    has_left = tab.count(css(".welcome")) == 0
    tab.reload()
    expect tab.is_visible("Begin") and tab.is_visible(warning) == not has_left
  }
}
