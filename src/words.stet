// How a button changes the words. Words are UTF-8 bytes, with single spaces between them.
//
// After a prefix the last word is *open*: the next word or prefix joins it with no space.

pub data Ending { from: Text, to: Text }

pub type Change =
  | nothing
  | word(Text)
  | prefix(Text)
  | suffix(Text)           // joins the last word, even if that's finished
  | endings(List<Ending>)  // swaps the first of these that the words end with
  | space                  // finishes an open word

// An ending may be taken away, but not if it's the whole word, which would leave a stray space.
fn Ending.fits(self, words: [u8]) -> Bool {
  rest = words.strip_suffix(@from) else return false
  not @to.is_empty() or not (rest.is_empty() or rest.ends_with(" "))
}

// What a change comes to: it removes `dropped` bytes from the end, and then adds some.
pub data Splice { dropped: Size = 0, added: List<u8> = [], is_open: Bool }

// Returns how the words change. It looks only at whether there are any, and at how they end, so
// `words` may be just a tail that's longer than any ending.
pub fn Change.splice(self, words: [u8], is_open: Bool) -> Splice {
  claim result.dropped <= words.size

  gap = if is_open or words.is_empty() { "" } else { " " }
  match self {
    :nothing => Splice { is_open }
    :word(text) => Splice { added: concat([gap, text]), is_open: false }
    :prefix(text) => Splice { added: concat([gap, text]), is_open: true }
    :suffix(text) => Splice { added: copy text.bytes, is_open: false }
    :space => Splice { is_open: false }
    :endings(endings) => {
      ending = endings.first_where(ending => ending.fits(words)) else return Splice { is_open }

      Splice { dropped: ending.from.size, added: copy ending.to.bytes, is_open: false }
    }
  }
}
