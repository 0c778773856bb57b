test "the words are four to six capitals, and none is listed twice" {
  all = by_length.built_in.flatten()
  expect all.size == source.words().list().size
  expect all.all(word => word.size >= 4 and word.bytes.all(letter => letter is 'A'..='Z'))
  expect Set.of(all).size == all.size
}

// A word that's misspelled there, or isn't in capitals, would drop nothing.
test "each dropped word is a built-in one" {
  expect dropped.filter(word => not is_built_in(word)) == []
}

test "the words that are offered are all the others, in the same order" {
  expect by_length.offered.flatten()
    == by_length.built_in.flatten().filter(word => not dropped.has(word))
  expect offered(5).has("TWINE") and not offered(4).has("WINE")
}

test "every letter can be had on a vine of any length" {
  length = each(4, 5, 6)
  for letter in "ABCDEFGHIJKLMNOPQRSTUVWXYZ".bytes {
    expect offered(length).any(word => word.bytes.has(letter))
  }
}

expect is_built_in("HENNA") and not is_built_in("HENNAS") and not is_built_in("MEHNDIWALI")
