// What the readers of boards, presses and lists have in common: line ends, comments and words.
import scan { Scanner }

const word_ends = ascii_set(" \t\n#\"\{}")

pub const byte_order_mark = "\u{feff}"

// Ends every line with a line feed, since a scanner ends comments and counts lines only at those.
pub fn with_line_feeds(text: Str) -> Text { text.replace("\r\n", "\n").replace("\r", "\n") }

// Takes out what differs between editors: a byte-order mark, and the way that lines end.
pub fn normalized(text: Str) -> Text { with_line_feeds(text.trim_prefix(byte_order_mark)) }

// Boards and lists of presses have the same comments.
pub fn scanner_for(source: Str) -> Scanner { scan.new(source, scan.Comments { line: "#" }) }

// Returns the next word and where it starts. It's empty before a quote, a brace or the end.
pub fn next_word(edit scanner: Scanner) -> (Text, Size) {
  _ = scanner.skip_to_token()
  start = scanner.offset()
  (scanner.eat_until_one_of(word_ends), start)
}
