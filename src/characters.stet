// Which characters a board's buttons can write, whatever pages they're on.
import ./words { Change }

// Returns the sentence's first character, other than a space, that none of the changes adds.
pub fn first_unwritten(sentence: Str, changes: [Change]) -> Char? {
  var written = Set<Char>()
  for change in changes {
    match change {
      :nothing | :space => {}
      :word(text) | :prefix(text) | :suffix(text) => add_characters(edit written, text)
      :endings(swaps) => for swap in swaps { add_characters(edit written, swap.to) }
    }
  }

  sentence.char_list().first_where(character => character != ' ' and not written.has(character))
}

fn add_characters(edit written: Set<Char>, text: Str) {
  for character in text.chars { written.add(character) }
}
