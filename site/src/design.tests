test "a word goes on its vine's beads, and the others stay blank" {
  var design = Design("ARJUN")
  expect design.plant(1, "GARDEN")
  expect design.letters()[..11] == "....GARDEN.".bytes
  expect design.letters().size == 97 and design.bare_count() == 17
  design.clear(1)
  expect design == Design("ARJUN")
}

test "a word has to be built in, the right length, and not already used" {
  var design = Design("ARJUN")
  expect not design.plant(1, "ARJUNA")
  expect not design.plant(1, "ROSE")
  expect design.plant(1, "GARDEN") and design.plant(1, "GARDEN")
  expect not design.plant(2, "GARDEN")
}

test "a name that's just a word on one vine isn't hidden" {
  var design = Design("MARK")
  expect design.plant(1, "MARKET")
  expect design.verdict() == :in_plain_sight([4, 5, 6, 7])
}
