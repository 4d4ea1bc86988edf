// How a button changes the words. Words are UTF-8 bytes, with single spaces between them.
//
// After a prefix the last word is *open*: the next word or prefix joins it with no space.

// Some words, with single spaces between them and none around.
pub type Phrase = Text where not it.is_empty() and has_single_spaces(it)

// A part of one word, which may be empty.
pub type WordPart = Text where not it.has(' ')

pub data Ending { from: WordPart, to: WordPart }

pub type Change =
  | nothing
  | word(Phrase)
  | prefix(Phrase)
  | suffix(Phrase)         // joins the last word, even if that's finished
  | endings(List<Ending>)  // swaps the first of these that the words end with
  | space                  // finishes an open word

// Every space stands between two bytes that aren't spaces.
pub spec fn is_single_spaced(words: [u8]) -> Bool {
  every at in 0..words.size {
    if words[at] == ' ' { 0 < at < words.size - 1 and words[at + 1] != ' ' }
  }
}

// What the words always are: whole characters, with single spaces between words.
pub spec fn is_well_formed(words: [u8]) -> Bool { is_utf8(words) and is_single_spaced(words) }

fn has_single_spaces(text: Str) -> Bool {
  claim result == is_single_spaced(text)

  for at, byte in text.bytes {
    if byte == ' ' and (at == 0 or at == text.size - 1 or text[at + 1] == ' ') { return false }
  }

  true
}

// An ending may be taken away, but not if it's the whole word, which would leave a stray space.
fn Ending.fits(self, words: [u8]) -> Bool {
  rest = words.strip_suffix(@from) else return false
  not @to.is_empty() or not (rest.is_empty() or rest.ends_with(" "))
}

// A *remover* has an ending that's swapped for nothing.
pub fn Change.is_remover(self) -> Bool {
  self is :endings(endings) and endings.any(ending => ending.to.is_empty())
}

// What a change comes to: it removes `dropped` bytes from the end, and then adds some.
pub data Splice { dropped: Size = 0, added: List<u8> = [], is_open: Bool }

// Returns how the words change. It looks only at whether there are any, and at how they end, so
// `words` may be just a tail that's longer than any ending.
pub fn Change.splice(self, words: [u8], is_open: Bool) -> Splice {
  claim result.dropped <= words.size
  claim if is_well_formed(words) {
    is_well_formed(words[..words.size - result.dropped] + result.added)
  }

  // No button takes anything from an earlier word.
  claim not words[words.size - result.dropped..].has(' ')

  gap = if is_open or words.is_empty() { "" } else { " " }
  match self {
    :nothing => Splice { is_open }
    :word(text) => Splice { added: concat([gap, text]), is_open: false }
    :prefix(text) => Splice { added: concat([gap, text]), is_open: true }
    :suffix(text) => Splice { added: copy text.bytes, is_open: false }
    :space => Splice { is_open: false }
    :endings(endings) => {
      ending = endings.first_where(ending => ending.fits(words)) else return Splice { is_open }

      Splice { dropped: ending.from.size, added: copy ending.to.bytes, is_open: false }
    }
  }
}
