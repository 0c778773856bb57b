import test_tabs { BrowserTab, css, open_tab }
import ../code
import ../sample
import ../test_helpers/player { letters_marked, plant_sam, score, see_result, watch_link_to_end }

with test_tabs

// In the sample, ARJUN runs from the end of BAZAAR, through the J of JOYFUL, to the UN of JUNGLE.
const arjun = [
  "Index finger, bead 5: A", "Index finger, bead 6: R", "Top of the ring, bead 1: J",
  "Swirl 6, bead 2: U", "Swirl 6, bead 3: N",
]

fn seek_sample() -> BrowserTab {
  tab = open_tab("/")
  tab.click("Find it yourself")
  tab
}

test "a person can leave a false start and find the name, and every tap is counted" {
  tab = seek_sample()
  tab.click("Thumb, bead 3: A")
  tab.click("Thumb, bead 4: R")
  expect letters_marked(tab, "decoy") == "AR"
  for bead in arjun { tab.click(bead) }
  expect tab.is_visible("You found it in 7 taps!")
  expect letters_marked(tab, "name") == "AJNRU" and letters_marked(tab, "decoy") == ""
}

test "a wrong tap is explained, and leaves the trail alone" {
  tab = seek_sample()
  tab.click("Thumb, bead 3: A")
  tab.click("Thumb, bead 2: E")
  expect tab.is_visible("Not that one. You need R next.")
  tab.click("Index finger, bead 6: R")
  expect tab.is_visible("That R doesn’t join your last letter.")
  expect letters_marked(tab, "decoy") == "A"
}

test "tapping a traced letter backs out" {
  tab = seek_sample()
  for bead in arjun[..4] { tab.click(bead) }
  tab.click(arjun[3])
  expect letters_marked(tab, "decoy") == "AJR"
  tab.click(arjun[0])
  expect letters_marked(tab, "decoy") == "A"
}

test "a copied link lets a friend search the same design, which doesn't give the path away" {
  tab = plant_sam()
  tab.click("Fill 16 bare vines at random")
  see_result(tab)
  tab.click("Copy a link, so a friend can search it")
  link = tab.copied() else panic("nothing was copied")
  friend = open_tab("/?" + (link.cut('?').1 else ""), browser: "friend")
  expect friend.is_visible("Can you find SAM?")
  expect friend.texts(css(".bead")) == tab.texts(css(".bead"))
  expect friend.count(css(".bead.is-plain")) == 97
  watch_link_to_end(friend)
  expect score(friend) == score(tab)
}

test "opening a friend's link leaves the player's own design alone" {
  tab = plant_sam()
  tab.visit("/?henna={code.encode(sample.arjun.design)}")
  tab.click("Hide a name of your own")
  tab.reload()
  expect tab.is_visible("Carry on with SAM")
}

test "a link that's cut short, or has the name twice, is refused" {
  line = code.encode(sample.arjun.design)
  tab = open_tab("/?henna={each(line[..40], line.replace("ARJUN", "RAJ"))}")
  expect tab.is_visible("That link doesn’t hold a finished design. Part of it may be missing.")
}
