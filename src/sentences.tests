import ./sketches { LineBreak }
import ./wording { number_text }

fn listed(text: Str) -> List<Text> {
  parse_sentences(text).map(sentence => "{sentence.count}: {sentence.text}")
}

fn mistake(text: Str) -> Text {
  _ = parse_sentences(text) catch e { return "{e.line}:{e.column}: {e.message}" }
  "none"
}

test "blank lines, comments and the blanks around a sentence are dropped" {
  expect listed("\u{feff}# day\n\n \t\n\t# more\n \tmaji \t\n 2 x \t chai\tmoto \n")
    == ["1: maji", "2: chai\tmoto"]
}

test "a repeated sentence keeps its first place, and its counts add up past a line's limit" {
  expect listed("chai\n1000000 x maji\nMaji\n2 x chai\n1000000 x  maji")
    == ["3: chai", "2000000: maji", "1: Maji"]
}

test "whatever follows a count is the sentence" {
  expect listed("2 x #1\n3 x 4 x a\n5 x x\n{"0".repeat(30)}7 x b # c")
    == ["2: #1", "3: 4 x a", "5: x", "7: b # c"]
}

test "what's only like a count is part of the sentence" {
  line = each(
    "2",
    "2 teas",
    "2 xylophones",
    "4x4 gari",
    "2 xx a",
    "2 x\u{a0}a",
    "1,00 teas",
    "1 000 x a",
    ",100 x a",
    "x a",
    "-2 x a",
    "+2 x a",
    "1.5 x a",
    "٢ x a",
    "\u{a0}2 x a",
    "\u{c}",
  )

  expect listed(line) == ["1: {line}"]
}

test "a count needs no space before its x, and may have zeros in front" {
  expect listed(each("2x a", "2 X a", "2  x a", "2\tx a", "2 x\ta", "0,002 x a")) == ["2: a"]
}

test "a byte-order mark is dropped only at the very start of a line, and takes up no column" {
  expect listed("a\n \u{feff}b\nc\u{feff}") == ["1: a", "1: \u{feff}b", "1: c\u{feff}"]
  expect mistake("a\r\u{feff}\n\u{feff}\u{feff} 0 x b").starts_with("3:2: ")
}

test "a count that's out of range is a mistake, however long it is" {
  count = each("0", "000", "1000001", "1,000,001", "18446744073709551617")
  expect mistake("a\n \t{count} x b") == "2:3: a count must be from 1 to 1000000"
}

test "a count needs a sentence, and so does a list" {
  expect mistake(each("2 x", "2X", "2 x ", "2 x \t\na")) == "1:1: this count has no sentence"
  expect mistake(each("", "\u{feff}", " \n\n", "# a\n")) == "1:1: this list has no sentences"
}

test "any line ending ends a sentence or a comment, and counts as one line" {
  end = each(LineBreak.all).source
  text = "a{end}# b{end}{end}2 x c{end}"
  expect listed(text) == ["1: a", "2: c"]
  expect mistake(text + "0 x d").starts_with("5:1: ")
}

type Blank = space | tab
type LineCount = Int where 1 <= it <= most_on_a_line
type Marks = Int where 0 <= it <= 2

data Line {
  marks: Marks,
  indent: List<Blank>,
  count: LineCount,
  has_commas: Bool,
  before_x: List<Blank>,
  is_capital: Bool,
  after_x: (Blank, List<Blank>),
  end: LineBreak,
}

fn spaced(run: [Blank]) -> Text {
  run.map(blank => if blank is :tab { "\t" } else { " " }).join("")
}

fn Line.source(self, sentence: Str) -> Text {
  number = if @has_commas { number_text(@count) } else { "{@count}" }
  x = spaced(@before_x) + (if @is_capital { "X" } else { "x" }) + spaced([@after_x.0] + @after_x.1)
  "{"\u{feff}".repeat(@marks)}{spaced(@indent)}{number}{x}{sentence}{@end.source}"
}

test "a count is read however it's written, and in whichever of the joined lists" (
  lines: [Line; 3],
) {
  var text = "", expected = List<Text>()
  for at, line in lines {
    text.add(line.source("{at}x4 gari"))
    expected.push("{line.count}: {at}x4 gari")
  }

  expect listed(text) == expected
}

test "digits and commas before an x are a count or a mistake, and never part of the sentence" {
  // Each of the seven places after the first digit has a comma, a zero or nothing.
  var number = "1"
  for _ in 0..7 { number.add(each("0", ",", "")) }

  count = number.replace(",", "").to_int() else panic("it's all digits")
  if number.has(',') and number != number_text(count) {
    expect mistake("{number} x a") == "1:1: a count's commas must mark thousands, as in 1,000"
  } else if count > 1_000_000 {
    expect mistake("{number} x a") == "1:1: a count must be from 1 to 1000000"
  } else {
    expect listed("{number} x a") == ["{count}: a"]
  }
}
