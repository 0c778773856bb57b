// The built-in words, in capitals.
const source: Str = embed "words.txt"

// The list at each index has the words of that length.
pub const by_length: List<List<Text>> = List.filled_by(7, length => {
  source.words().list().filter(word => word.size == length).map(word => Text(word))
})

pub proof fn are_filed_by_length() {
  claim every length, words in by_length {
    every word in words { word.size == length }
  }
}

pub fn is_built_in(word: Str) -> Bool { by_length.get(word.size)?.has(word) else false }
