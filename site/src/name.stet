// The name to hide, as it's spelled on the hand.
import text_search

pub const min_letters = 2
pub const max_letters = 12

pub type Name = Text
  where min_letters <= it.size <= max_letters and it.bytes.all(letter => letter is 'A'..='Z')

pub table NameError | message: Str {
  too_short         | "A name needs at least two letters."
  too_long          | "The hand has room for twelve letters. Does he have a nickname?"
  other_letters     | "The vines only grow the letters A to Z, so please spell it with those."
}

// Drops accents, and the spaces and punctuation that names often have, so "José-Luis" is JOSELUIS.
pub fn read_name(typed: Str) -> Name fails NameError {
  var letters = ""
  for character in text_search.fold(typed).upper_ascii().chars {
    match character {
      'A'..='Z' => letters.push_char(character)
      ' ' | '-' | '.' | '\'' | '’' => continue
      else => fail NameError.other_letters
    }
  }

  if letters.size > max_letters { fail NameError.too_long }
  Name.of(letters) else fail NameError.too_short
}

expect read_name(" Arjun ") == "ARJUN"
expect read_name("José-Luis") == "JOSELUIS"
expect read_name("D’Arcy") == "DARCY"
expect read_name("Jo") == "JO"
expect read_name("Muralidharan") == "MURALIDHARAN"
expect read_name("") fails NameError.too_short
expect read_name("J.") fails NameError.too_short
expect read_name("Venkateswaran") fails NameError.too_long
expect read_name("R2D2") fails NameError.other_letters
expect read_name("अर्जुन") fails NameError.other_letters
