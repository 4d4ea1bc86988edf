// Reads a list of everyday sentences, with how often each is said. Each mistake is a
// scan.ParseError.
import ./source_text { byte_order_mark, scanner_for, with_line_feeds }

const blanks = ascii_set(" \t")
const digits_and_commas = ascii_set("0123456789,")
const most_on_a_line = 1_000_000

// This has no upper limit, since a repeated sentence's counts add up.
pub type Count = Int where it >= 1

pub data Sentence { text: Text, count: Count }

// Returns each sentence once, in the order of their first lines.
pub fn parse_sentences(text: Str) -> List<Sentence> {
  source = without_marks(with_line_feeds(text))
  var scanner = scanner_for(source), counts = Map<Text, Count>()
  while not scanner.is_at_end() {
    scanner.skip_while(blanks)
    start = scanner.offset()
    line = scanner.eat_until('\n').trim_chars(blanks)
    _ = scanner.eat("\n")
    if line.is_empty() or line.starts_with("#") { continue }

    (number, sentence) = split_count(line) else ("1", line)
    if not marks_thousands(number) {
      fail scanner.error_at(start, "a count's commas must mark thousands, as in 1,000")
    }

    count = parse_count(number)
      else fail scanner.error_at(start, "a count must be from 1 to {most_on_a_line}")

    if sentence.is_empty() { fail scanner.error_at(start, "this count has no sentence") }
    counts[sentence] = (counts.get(sentence) else 0) + count
  }

  if counts.is_empty() { fail scanner.error_at(0, "this list has no sentences") }
  counts.map((sentence, count) => Sentence { text: sentence, count })
}

// Each saved list may begin with a byte-order mark, so in joined lists any line may.
fn without_marks(text: Str) -> Text {
  var cleaned = ""
  for line in text.split('\n') {
    var rest = line
    while rest.strip_prefix(byte_order_mark) is some(after) { rest = after }

    cleaned.add(rest)
    cleaned.push('\n')
  }

  cleaned
}

// Splits `1,000 x ndiyo` into its number and its sentence. The line has been trimmed, so if it has
// no sentence, it ends at the x.
fn split_count(line: Str) -> (Str, Str)? {
  if line.get(0) is not some('0'..='9') { return none }
  number = line[..line.skip(0, digits_and_commas)]
  rest = line[line.skip(number.size, blanks)..]
  sentence = try (rest.strip_prefix("x") else rest.strip_prefix("X"))
  if sentence.get(0) is some(next) and not blanks.has(next) { return none }
  (number, sentence.trim_chars(blanks))
}

// Whether the commas, if there are any, come after one to three digits and then after threes.
fn marks_thousands(number: Str) -> Bool {
  (first, some(rest)) = number.cut(',') else return true
  first.size <= 3 and rest.split(',').all(group => group.size == 3)
}

fn parse_count(number: Str) -> Count? {
  Count.of(try number.replace(",", "").parse_digits_max(10, most_on_a_line))
}
