const thumb = 0
const index_finger = 1
const left_of_ring = 15

// The thumb's last bead touches the last two on the left of the ring. So SAM runs from the end of
// ROSES to the end of PUMA, and then up the thumb.
fn sam() -> Design {
  var design = Design("SAM")
  expect design.plant(thumb, "PUMA") and design.plant(left_of_ring, "ROSES")
  design
}

fn choice_of(word: Str, vine: Vine) -> Choice? {
  ranked(sam(), vine).first_where(choice => choice.word == word)
}

test "a word is weighed by the false starts on its own vine" {
  expect choice_of("SALAAM", index_finger)?.false_starts == [2]
  expect choice_of("SEESAW", index_finger)?.false_starts == [2, 1]
  expect choice_of("GOLDEN", index_finger)?.false_starts == []
}

test "a word that repeats the name or loses it is told apart" {
  expect choice_of("SAMOSA", index_finger) is some(Choice { copies: 2, is_hidden: false, .. })
  expect choice_of("LACE", thumb) is some(Choice { copies: 0, is_hidden: false, .. })
  expect choice_of("MAMA", thumb) is some(Choice { copies: 1, is_hidden: true, .. })
}

test "words that keep the name hidden come first, with the best decoys at the top" {
  choices = ranked(sam(), index_finger)
  expect choices.is_sorted_by(choice => not choice.is_hidden)
  expect choices
    .filter(choice => choice.is_hidden)
    .is_sorted_by(choice => -choice.false_starts.sum())
}

test "a word that's on another vine isn't offered, but the vine's own is" {
  expect choice_of("ROSES", 3) is none
  expect choice_of("ROSES", left_of_ring) is not none
}
