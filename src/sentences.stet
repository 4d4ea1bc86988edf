// Reads a list of everyday sentences, with how often each is said. Each mistake is a
// scan.ParseError.
import ./times

const blanks = ascii_set(" \t")
const most_on_a_line = 1_000_000

// This has no upper limit, since a repeated sentence's counts add up.
pub type Count = Int where it >= 1

pub data Sentence { text: Text, count: Count }

// Returns each sentence once, in the order of their first lines.
pub fn parse_sentences(text: Str) -> List<Sentence> {
  source = times.normalized(text)
  var scanner = times.scanner_for(source), counts = Map<Text, Count>()
  while not scanner.is_at_end() {
    scanner.skip_while(blanks)
    start = scanner.offset()
    line = scanner.eat_until('\n').trim_chars(blanks)
    _ = scanner.eat("\n")
    if line.is_empty() or line.starts_with("#") { continue }

    (digits, sentence) = split_count(line) else ("1", line)
    count = parse_count(digits)
      else fail scanner.error_at(start, "a count must be from 1 to {most_on_a_line}")

    if sentence.is_empty() { fail scanner.error_at(start, "this count has no sentence") }
    counts[sentence] = (counts.get(sentence) else 0) + count
  }

  if counts.is_empty() { fail scanner.error_at(0, "this list has no sentences") }
  counts.map((sentence, count) => Sentence { text: sentence, count })
}

// Splits `20 x ndiyo` into its digits and its sentence. The line has been trimmed, so if it has no
// sentence, it ends at the x.
fn split_count(line: Str) -> (Str, Str)? {
  (digits, some(rest)) = line.cut(' ') else return none
  if not digits.bytes.all(byte => byte.is_digit()) { return none }
  (mark, sentence) = rest.cut(' ')
  if mark != "x" { return none }
  (digits, (sentence else "").trim_chars(blanks))
}

fn parse_count(digits: Str) -> Count? { Count.of(try digits.parse_digits_max(10, most_on_a_line)) }
