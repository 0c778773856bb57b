// The built-in words, in capitals.
const source: Str = embed "words.txt"

// These don't belong at a wedding. They're still built in, so that old saves and links open.
const dropped_source: Str = embed "dropped_words.txt"
pub const dropped: List<Text> = dropped_source.words().list().map(word => Text(word))

// In both, the list at each index has the words of that length.
type Lists { built_in: List<List<Text>>, offered: List<List<Text>> }
  claim @offered.size == @built_in.size
  claim every length, words in @built_in {
    every word in words { word.size == length }
  }
  claim every length, words in @built_in {
    @offered[length] == words.filter(word => not dropped.has(word))
  }

const by_length = read_lists()

fn read_lists() -> Lists {
  all = source.words().list().map(word => Text(word))
  built_in = List.filled_by(7, length => all.filter(word => word.size == length))
  Lists { built_in, offered: built_in.map(words => words.filter(word => not dropped.has(word))) }
}

pub fn is_built_in(word: Str) -> Bool { by_length.built_in.get(word.size)?.has(word) else false }

// The words that the page may offer or pick for a vine of this length.
pub fn offered(length: Size) -> [Text] {
  claim every word: Text {
    result.has(word) == (word.size == length and is_built_in(word) and not dropped.has(word))
  }

  by_length.offered[length]
}
