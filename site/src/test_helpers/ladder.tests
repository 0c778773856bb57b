// A small pattern that several modules' tests share. Its three vines lie side by side, and each
// bead touches the ones above and below it.
//
//     0  1  2  3
//     4  5  6  7
//     8  9 10 11
import ../pattern { Pattern, Touch }

pub fn ladder() -> Pattern {
  Pattern([4, 4, 4], List.filled_by(8, bead => Touch { from: bead, to: bead + 4 }))
}

// With only three letters, generated designs are full of copies and near misses.
pub type Letter = a | b | c

pub fn spell(letters: [Letter]) -> Text {
  letters.map(letter => letter.name.upper_ascii()).join("")
}
