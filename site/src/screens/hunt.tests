import test_tabs { BrowserTab, css, open_tab, wait }
import ../test_helpers/player { letters_marked, score }

with test_tabs

fn watch_sample() -> BrowserTab {
  tab = open_tab("/")
  tab.click("Watch the groom search")
  tab
}

fn stain(tab: BrowserTab) -> Text { tab.attribute(css(".board"), "style") else "" }

// These figures come from a separate program, which has its own hand and a recursive groom.
test "the sample's steps and costs are shown for each start, and add up to the score" {
  tab = watch_sample()
  tab.click("Skip to the end")
  expect tab.texts(css(".taken")) == [124, 16, 206, 177, 176, 190].map(steps => "{steps} steps")
  expect tab.texts(css(".attempts li > :first-child"))
    == ["Thumb", "Index finger", "Middle finger", "Ring finger", "Little finger", "Wrist"]
  expect tab.texts(css(".cost")) == ["+66", "+4", "+122", "+109", "+108", "+119"]
  expect score(tab) == "528"
  expect letters_marked(tab, "name") == "AJNRU"

  // The bars are scaled to the longest search, of 206 steps, which has a par of 84.
  bar = ".attempts li:nth-child(3)"
  expect tab.attribute(css("{bar} .is-par"), "style")?.contains("40.8%") == true
  expect tab.attribute(css("{bar} .is-cost"), "style")?.contains("59.2%") == true
}

test "the hand shows just what the groom has inspected, and the trail that he's on" {
  tab = watch_sample()

  // He reads the D, E and A of DEAR, and follows the A to the R.
  tab.type("Steps played", "4")
  expect tab.count(css(".bead.is-unread")) == 97 - 4
  expect letters_marked(tab, "plain") == "DE" and letters_marked(tab, "decoy") == "AR"
  expect tab.is_visible("He’s following AR…")
  expect tab.texts(css(".tiles .is-lit")) == ["A", "R"]

  // The M and the A of KARMA are both wrong, so he backs out.
  tab.type("Steps played", "7")
  expect tab.is_visible("A dead end. He backs out.")
  expect letters_marked(tab, "plain") == "ADEMR" and letters_marked(tab, "decoy") == "A"
}

test "the groom forgets everything between starts, but the henna goes on darkening" {
  tab = watch_sample()
  tab.type("Steps played", "124")
  expect score(tab) == "66" and letters_marked(tab, "name") == "AJNRU"
  expect stain(tab).contains("0.187")
  tab.type("Steps played", "125")
  expect tab.count(css(".bead.is-unread")) == 96
  expect stain(tab).contains("0.188")
}

test "a search adds nothing to the score, and isn't shown as the name, until its last step" {
  tab = watch_sample()
  tab.type("Steps played", "123")
  expect score(tab) == "0" and tab.texts(css(".cost")).join("") == ""
  expect letters_marked(tab, "decoy") == "AJRU" and letters_marked(tab, "name") == ""

  // The six searches have 889 steps in all.
  tab.type("Steps played", "888")
  expect score(tab) == "409" and tab.texts(css(".cost")).join("") == "+66+4+122+109+108"
  tab.type("Steps played", "889")
  expect score(tab) == "528" and tab.is_visible("He found ARJUN")
  expect stain(tab).contains("0.773")
}

test "the groom plays by himself, and waits while paused" {
  tab = watch_sample()
  wait(1s)
  tab.click("Pause")
  wait(10s)
  expect tab.texts(css(".taken"))[0] == "11 steps"
  tab.click("Flying")
  tab.click("Play")
  wait(25s)
  expect tab.is_visible("He found ARJUN") and score(tab) == "528"
}

test "leaving in the middle of a search stops the groom, and he starts from nothing the next time" {
  tab = watch_sample()
  wait(3s)
  tab.click("Hide a name of your own")
  wait(3s)
  tab.click("Watch the groom search")
  expect tab.count(css(".bead.is-unread")) == 97
}

test "the groom, the name's line and the touches are drawn on the right beads" {
  tab = watch_sample()
  tab.type("Steps played", "4")
  expect tab.attribute(css(".groom"), "style")?.contains("-238px 64px") == true
  tab.click("Skip to the end")
  expect tab.attribute(css(".trail"), "d")
    == "M-181.3 -220.4L-173.9 -173.9L-121.8 -158.7L-72.0 -124.7L-93.6 -84.3"
  touches = tab.attribute(css(".touches"), "d") else ""
  expect touches.contains("M-237.6 63.7L-198.3 26.1")
    and touches.bytes.count(byte => byte == 'M') == 103
}
