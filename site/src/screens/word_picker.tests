import test_tabs { BrowserTab, css, wait }
import ../player { trace_sam }

with test_tabs

fn listed(word: Str) -> Text { css(".word", text: word) }

test "a double click plants one word, in one step of Undo" {
  tab = trace_sam()
  expect tab.texts(css(".word"))[..4] == ["ASSIST", "BASALT", "QUASAR", "WASABI"]
  tab.double_click(listed("QUASAR"))
  expect tab.is_visible("Index finger: QUASAR") and tab.is_visible("Middle finger: bare")
  expect tab.texts(css(".picker h2")) == ["Middle finger"]
  expect tab.is_visible("Fill 15 bare vines at random")
  tab.click("Undo")
  expect tab.is_visible("Fill 16 bare vines at random")
}

test "separate clicks or taps on one spot, and Enter pressed again, fill vine after vine" {
  tab = trace_sam()
  is_touch = each(false, true)
  third = css("[role=option]:nth-child(3)")
  for _ in 0..2 {
    if is_touch { tab.tap(third) } else { tab.click(third) }
    wait(1s)
  }

  expect tab.is_visible("Index finger: QUASAR") and tab.is_visible("Middle finger: WASABI")
  tab.press_in("Search the words", "enter")
  tab.press("enter")
  expect tab.is_visible("Fill 12 bare vines at random")
}
