// Times as people write them, and the list of presses that's made of them.
import scan { Scanner }
import ./scanning { Millis }
import ./source_text { next_word, normalized, scanner_for }

// Reads `1500ms` or `1.5s`. It refuses anything finer than a millisecond, since rounding could
// move a press to another choice.
fn parse_time(text: Str) -> Millis? {
  if text.strip_suffix("ms") is some(digits) { return Millis.of(try digits.parse_digits(10)) }

  (seconds, point) = (try text.strip_suffix("s")).cut('.')
  fraction = point else "0"
  if seconds.is_empty() or not 1 <= fraction.size <= 3 { return none }
  Millis.of(try "{seconds}{fraction.pad_end(3, '0')}".parse_digits(10))
}

// `time` is in milliseconds, and may be a sum that's too large for Millis.
pub fn format_time(time: i128) -> Text {
  require time >= 0

  var fraction = Int(time % 1000).zero_pad(3)
  while fraction.ends_with("0") { fraction.truncate(fraction.size - 1) }
  if fraction.is_empty() { "{time / 1000}s" } else { "{time / 1000}.{fraction}s" }
}

pub fn next_time(edit scanner: Scanner) -> (Millis, Size) {
  (word, start) = next_word(edit scanner)
  time = parse_time(word) else fail scanner.error_at(
    start,
    "expected a time in whole milliseconds, such as 1.5s or 300ms",
  )

  (time, start)
}

// Reads the times of presses, each counted from the start of the session.
pub fn parse_presses(text: Str) -> List<Millis> {
  source = normalized(text)
  var scanner = scanner_for(source), presses = List<Millis>()
  while scanner.skip_to_token() is not none {
    (time, start) = next_time(edit scanner)
    if presses.last() is some(previous) and time < previous {
      message = "this press is earlier than the one before it, at {format_time(previous)}"
      fail scanner.error_at(start, message)
    }

    presses.push(time)
  }

  presses
}
