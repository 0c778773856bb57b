// The built-in words, in capitals.
const source: Str = embed "words.txt"

// These don't belong at a wedding. They're still built in, so that old saves and links open.
const dropped_source: Str = embed "dropped_words.txt"
pub const dropped: List<Text> = dropped_source.words().list().map(word => Text(word))

// The list at each index has the words of that length.
const by_length: List<List<Text>> = List.filled_by(7, length => {
  source.words().list().filter(word => word.size == length).map(word => Text(word))
})

// The words that the page may offer or pick, filed in the same way.
pub const offered: List<List<Text>> =
  by_length.map(words => words.filter(word => not dropped.has(word)))

pub proof fn are_filed_by_length() {
  claim every length, words in offered {
    every word in words { word.size == length }
  }
}

pub fn is_built_in(word: Str) -> Bool { by_length.get(word.size)?.has(word) else false }
