import scan { ParseError }
import ./sketches { LineEnd }

test "times are in seconds or milliseconds" {
  expect parse_time("2s") == 2000 and parse_time("1.5s") == 1500 and parse_time("0.025s") == 25
  expect parse_time("300ms") == 300 and parse_time("0ms") == 0
  expect format_time(0) == "0s" and format_time(1500) == "1.5s" and format_time(10_020) == "10.02s"
}

test "a time needs a unit, whole milliseconds and no sign" {
  expect parse_time(each("", "5", "s", "ms", ".5s", "1.s", "1.0001s", "1.5ms", "1.2.3s")) is none
}

test "a time can't be negative or too large to count" {
  expect parse_time(each("-1s", "+1s", "1.-1s", "9223372036854775808ms", "9223372036854776s"))
    is none
}

test "a time reads back as it's printed" (time: Millis) {
  expect parse_time(format_time(time)) == time
}

test "presses are separated by any space, and may have comments" {
  expect parse_presses("\u{feff}# Amina\r\n1s 1s\t1200ms# twice\n2.5s") == [1000, 1000, 1200, 2500]
  expect parse_presses("").is_empty()
}

test "a mistake in the presses is reported where it is" {
  expect parse_presses("2s\n  1s") fails ParseError { line: 2, column: 3, .. }
  expect parse_presses("1s \{") fails ParseError { line: 1, column: 4, .. }
}

test "a comment ends with its line, even if that ends in a lone carriage return" {
  expect parse_presses("0.5s # Nafsi\r1s\r1.5s\r") == [500, 1000, 1500]
}

test "however its lines end, a list has the same presses and line numbers" (ends: List<LineEnd>) {
  var text = ""
  for at, end in ends { text.add("{at}ms{end.source()}") }

  expect parse_presses(text) == List.filled_by(ends.size, at => at)
  _ = parse_presses(text + "oops") catch mistake {
    expect (mistake.line, mistake.column) == (ends.size + 1, 1)
    return
  }

  panic("the mistake was overlooked")
}
