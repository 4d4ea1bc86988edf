// Generated boards, with nested groups, three pages and text in several scripts.
//
// Each board has just two letters and short texts, so that endings often fit and often overlap.

pub table Alphabet | first: Str | second: Str {
  ascii            | "a"        | "b"
  same_first_byte  | "ũ"        | "ū"
  same_last_byte   | "ũ"        | "ĩ"
  loose_accent     | "u"        | "\u{303}"
  long_characters  | "’"        | "🙂"
  board_syntax     | "#"        | "}"
}

pub type Letter = first | second
pub type Letters = List<Letter> where it.size <= 2
pub data Stem { head: Letter, rest: Letters }
pub type Swaps = List<(Letters, Letters)> where 1 <= it.size <= 2

pub type WordAction =
  | nothing
  | word(Stem)
  | phrase(Letter, Letter)
  | prefix(Stem)
  | suffix(Stem)
  | endings(Swaps)
  | space

pub type PageName = home | second | third
pub type PageAction = close | stay | go(PageName) | open(PageName)

// A button, with how many groups begin before it and how many end after it. It's an undo button if
// it has no action.
pub type Depth = Int where 0 <= it <= 2
pub data Item { opens: Depth, action: (WordAction, PageAction)?, closes: Depth }

pub const most_choices = 4
pub type Items = List<Item> where 1 <= it.size <= most_choices

pub type Step = Int where 1 <= it <= 4
pub type Delay = Int where 0 <= it <= 4
pub type Rounds = Int where 1 <= it <= 2

pub data Sketch {
  step: Step,
  delay: Delay,
  rounds: Rounds,
  linger: Rounds?,
  alphabet: Alphabet,
  home: [Item; most_choices],
  second: Items,
  third: Items,
}

// How long to wait for the middle of a highlight, worked out without `Timing.aim`.
pub fn Sketch.wait_for(self, position: Int) -> Int { @delay + (2 * position + 1) * @step / 2 }

pub fn Sketch.source(self) -> Text {
  pages = PageName.all.map(page => @page_source(page)).join("\n")
  linger = if @linger is some(rounds) { " linger {rounds}" } else { "" }
  "scan {@step}ms delay {@delay}ms rounds {@rounds}{linger}\n{pages}"
}

pub fn Sketch.items(self, page: PageName) -> [Item] {
  match page {
    :home => @home
    :second => @second
    :third => @third
  }
}

// How many choices the highlight passes in one round of a page.
pub fn Sketch.page_size(self, page: PageName) -> Int {
  var size = 0, depth = 0
  for item in @items(page) {
    if depth == 0 { size += 1 }
    depth = max(depth + item.opens - item.closes, 0)
  }

  size
}

pub fn Sketch.page_source(self, page: PageName) -> Text {
  var source = "page {page.name} \{", depth = 0
  for at, item in @items(page) {
    source.add(" group \"g{at}\" \{".repeat(item.opens))
    source.add(" button \"b{at}\" {@action_source(item)}")
    closes = min(item.closes, depth + item.opens)
    source.add(" }".repeat(closes))
    depth += item.opens - closes
  }

  source + " }".repeat(depth + 1)
}

fn Sketch.action_source(self, item: Item) -> Text {
  (change, move) = item.action else return "undo"
  words = match change {
    :nothing if move is :stay => "space "  // A board can't have stay alone.
    :nothing => ""
    :word(stem) => "word {@quoted([stem.head] + stem.rest)} "
    :phrase(one, other) => "word \"{@spelled([one])} {@spelled([other])}\" "
    :prefix(stem) => "prefix {@quoted([stem.head] + stem.rest)} "
    :suffix(stem) => "suffix {@quoted([stem.head] + stem.rest)} "
    :endings(swaps) => {
      listed = swaps.map(((from, to)) => "{@quoted(from)} to {@quoted(to)}").join(" or ")
      "ending {listed} "
    }
    :space => "space "
  }

  words + match move {
    :close => "close"
    :stay => "stay"
    :go(page) => "go {page.name}"
    :open(page) => "open {page.name}"
  }
}

// All the text that the buttons add. It has none of their labels, or the endings that they replace.
pub fn Sketch.written(self) -> Text {
  var letters = List<Letter>()
  for page in PageName.all {
    for item in @items(page) {
      (change, _) = item.action else continue
      match change {
        :nothing | :space => {}
        :word(stem) | :prefix(stem) | :suffix(stem) => letters.extend([stem.head] + stem.rest)
        :phrase(one, other) => letters.extend([one, other])
        :endings(swaps) => letters.extend(swaps.flat_map(((_, to)) => to))
      }
    }
  }

  @spelled(letters)
}

fn Sketch.quoted(self, letters: [Letter]) -> Text { "\"{@spelled(letters)}\"" }

fn Sketch.spelled(self, letters: [Letter]) -> Text {
  letters.map(letter => if letter is :first { @alphabet.first } else { @alphabet.second }).join("")
}

// What may end a line, with or without a comment.
pub table LineBreak | source: Str {
  line_feed         | "\n"
  carriage_return   | "\r"
  both              | "\r\n"
}

pub data LineEnd { has_comment: Bool, line_break: LineBreak }

pub fn LineEnd.source(self) -> Text {
  comment = if @has_comment { "# 9s \"}" } else { "" }
  comment + @line_break.source
}
