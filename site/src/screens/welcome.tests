import test_tabs { open_tab }

with test_tabs

const warning = "That link doesn’t hold a finished design. Part of it may be missing."

test "a broken link's warning is gone after hiding a name, and after a reload" {
  tab = open_tab("/?henna=ARJUN-DEAR")
  expect tab.is_visible(warning)
  tab.type("Whose name will you hide?", "Sam")
  for button in ["Begin", "Choose for me", "Another name"] { tab.click(button) }
  expect tab.is_visible("Begin") and not tab.is_visible(warning)
  tab.reload()
  expect not tab.is_visible(warning)
}
