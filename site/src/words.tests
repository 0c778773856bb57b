test "the words are four to six capitals, and none is listed twice" {
  all = by_length.flatten()
  expect all.size == source.words().list().size
  expect all.all(word => word.size >= 4 and word.bytes.all(letter => letter is 'A'..='Z'))
  expect Set.of(all).size == all.size
}

test "every letter can be had on a vine of any length" {
  length = each(4, 5, 6)
  for letter in "ABCDEFGHIJKLMNOPQRSTUVWXYZ".bytes {
    expect by_length[length].any(word => word.bytes.has(letter))
  }
}

expect is_built_in("HENNA") and not is_built_in("HENNAS") and not is_built_in("MEHNDIWALI")
