// Reads the board language, which README.md describes. Each mistake is a scan.ParseError.
import scan { Scanner }
import ./board {
  Action, Board, Button, ButtonId, Choice, Choices, Group, GroupId, Move, Page, PageId,
}
import ./scanning { Delay, Rounds, Step, Timing }
import ./source_text { next_word, normalized, scanner_for }
import ./times { next_time }
import ./words { Change, Ending, Phrase, WordPart }

// A page gets its id when it's first named, which may be before it's defined.
type NamedPage { id: PageId, named_at: Size, choices: Choices? = none }

type Parser {
  scanner: Scanner,
  pages: Map<Text, NamedPage> = Map(),
  groups: List<Group> = [],
  button_count: Int = 0,
}

// A page or a group whose closing brace hasn't come yet.
type Block { label: Text, opened_at: Size, choices: List<Choice> = [] }

pub fn parse_board(text: Str) -> Board {
  source = normalized(text)
  var parser = Parser { scanner: scanner_for(source) }
  timing = parser.timing()
  parser.page()
  while parser.scanner.skip_to_token() is not none { parser.page() }

  var pages = List<Page>()
  for name, page in parser.pages {
    choices =
      page.choices else fail parser.scanner.error_at(page.named_at, "there's no page called {name}")

    pages.push(Page { name, choices })
  }

  Board { timing, start: PageId(0), pages, groups: parser.groups }
}

// Returns the next word and where it starts, without consuming it.
fn Parser.peek_word(self) -> (Text, Size) {
  var ahead = copy @scanner
  next_word(edit ahead)
}

fn Parser.eat_word(edit self, word: Str) -> Bool {
  if @peek_word().0 != word { return false }
  @scanner.eat_token(word)
}

fn Parser.timing(edit self) -> Timing {
  var step: Step? = none, delay: Delay = 0, rounds: Rounds = 2, linger: Rounds? = none
  var given = Set<Text>()
  loop {
    (setting, start) = @peek_word()
    if given.has(setting) { fail @scanner.error_at(start, "{setting} is set twice") }
    given.add(setting)

    if @eat_word("scan") {
      (time, at) = next_time(edit @scanner)
      step = Step.of(time) else fail @scanner.error_at(at, "scan must be from 1ms to 3600s")
    } else if @eat_word("delay") {
      (time, at) = next_time(edit @scanner)
      delay = Delay.of(time) else fail @scanner.error_at(at, "delay can't be more than 3600s")
    } else if @eat_word("rounds") {
      rounds = @rounds(setting)
    } else if @eat_word("linger") {
      linger = @rounds(setting)
    } else if setting != "page" {
      fail @scanner.error_at(start, "expected scan, delay, rounds, linger or page")
    } else {
      declared = step
        else fail @scanner.error_at(start, "set the speed before the first page, as in: scan 1s")

      return Timing { step: declared, delay, rounds, linger }
    }
  }
}

fn Parser.rounds(edit self, setting: Str) -> Rounds {
  (digits, at) = next_word(edit @scanner)
  parse_rounds(digits)
    else fail @scanner.error_at(at, "{setting} must be a whole number, from 1 up")
}

fn parse_rounds(digits: Str) -> Rounds? { Rounds.of(try digits.parse_digits(10)) }

fn Parser.page(edit self) {
  (_, start) = @peek_word()
  if not @eat_word("page") { fail @scanner.error_at(start, "expected page") }
  (name, named_at) = @peek_word()
  _ = @page_id()
  if @pages[name].choices is not none {
    fail @scanner.error_at(named_at, "there's already a page called {name}")
  }

  choices = @choices(start)
  @pages[name].choices = choices
}

fn Parser.page_id(edit self) -> PageId {
  (name, named_at) = next_word(edit @scanner)
  if name.is_empty() or name.chars.any(c => c.is_unsafe_to_print()) {
    fail @scanner.error_at(named_at, "expected a page's name, without quotes")
  }

  unused = PageId(@pages.size)
  @pages.get_or_insert(name, NamedPage { id: unused, named_at }).id
}

// Reads a page's braces and all that's between them.
fn Parser.choices(edit self, page_start: Size) -> Choices {
  @scanner.expect_token("\{")
  var block = Block { label: "", opened_at: page_start }, outer = List<Block>()
  loop {
    (_, start) = @peek_word()
    if @eat_word("button") {
      block.choices.push(:button(@button()))
    } else if @eat_word("group") {
      label = @label()
      @scanner.expect_token("\{")
      outer.push(replace(edit block, Block { label, opened_at: start }))
    } else if @scanner.eat_token("}") {
      Block { label, opened_at, choices: listed } = take block
      choices =
        Choices.of(listed) else fail @scanner.error_at(opened_at, "this needs at least one button")

      block = outer.pop() else return choices
      block.choices.push(:group(GroupId(@groups.size)))
      @groups.push(Group { label, choices })
    } else if @scanner.is_at_end() {
      fail @scanner.error_at(block.opened_at, "this has no closing }")
    } else {
      fail @scanner.error_at(start, "expected an action, button, group or }")
    }
  }
}

// One of the actions that follow a button's label, as it's written.
type Part = undo | word_action(Change) | page_action(Move)

// A button's parts have to come in rising order, so it has at most one of each kind.
table order_of(part: Part) -> Int {
  :undo           => 0
  :word_action(_) => 1
  :page_action(_) => 2
}

const button_rule = "a button has undo alone, or one word action and then one page action"

fn Parser.button(edit self) -> Button {
  (_, start) = @peek_word()
  label = @label()
  action: Action = match @parts(label, start) {
    [] => :act(:word(@checked_words(label, start)), :close)
    [:undo] => :undo
    [:word_action(change)] => :act(change, :close)
    [:page_action(:stay)] =>
      fail @scanner.error_at(start, "stay alone does nothing; to say the label, write word stay")
    [:page_action(move)] => :act(:nothing, move)
    [:word_action(change), :page_action(move)] => :act(change, move)
    else => fail @scanner.error_at(start, button_rule)
  }

  id = ButtonId(@button_count)
  @button_count += 1
  Button { id, label, action }
}

fn Parser.parts(edit self, label: Str, label_start: Size) -> List<Part> {
  var parts = List<Part>()
  loop {
    (_, start) = @peek_word()
    part = @part(label, label_start) else return parts
    if parts.last() is some(previous) and order_of(part) <= order_of(previous) {
      fail @scanner.error_at(start, button_rule)
    }

    parts.push(part)
  }
}

// Reads nothing if the next word isn't an action.
fn Parser.part(edit self, label: Str, label_start: Size) -> Part? {
  before = @scanner
  match next_word(edit @scanner).0 {
    "undo" => :undo
    "word" => :word_action(:word(@words_or_label(label, label_start)))
    "prefix" => :word_action(:prefix(@words_or_label(label, label_start)))
    "suffix" => :word_action(:suffix(@words_or_label(label, label_start)))
    "ending" => :word_action(:endings(@endings()))
    "space" => :word_action(:space)
    "go" => :page_action(:go(@page_id()))
    "open" => :page_action(:open(@page_id()))
    "close" => :page_action(:close)
    "stay" => :page_action(:stay)
    else => {
      @scanner = before
      none
    }
  }
}

fn Parser.endings(edit self) -> List<Ending> {
  var endings = List<Ending>()
  loop {
    from = @ending()
    if not @eat_word("to") { fail @scanner.error_at(@peek_word().1, "expected to") }
    endings.push(Ending { from, to: @ending() })
    if not @eat_word("or") { return endings }
  }
}

fn Parser.label(edit self) -> Text {
  (label, start) = @quoted()
  if label.is_blank() { fail @scanner.error_at(start, "a label can't be blank") }
  label
}

fn Parser.ending(edit self) -> WordPart {
  (ending, start) = @quoted()
  WordPart.of(ending) else fail @scanner.error_at(start, "an ending can't have a space")
}

fn Parser.words_or_label(edit self, label: Str, label_start: Size) -> Phrase {
  if @scanner.skip_to_token() != '"' { return @checked_words(label, label_start) }
  (text, start) = @quoted()
  @checked_words(text, start)
}

fn Parser.checked_words(self, text: Str, start: Size) -> Phrase {
  Phrase.of(text) else fail @scanner.error_at(
    start,
    "expected words with single spaces between them, and none around",
  )
}

// Returns the text between quotes, and where the first quote is.
fn Parser.quoted(edit self) -> (Text, Size) {
  (_, start) = @peek_word()
  if not @scanner.eat_token("\"") { fail @scanner.error_at(start, "expected text in \"quotes\"") }

  var text = ""
  loop {
    text.add(@scanner.eat_chars_while(c => c != '"' and c != '\\' and not c.is_unsafe_to_print()))
    if @scanner.eat("\"") { return (text, start) }
    if @scanner.eat(`\"`) {
      text.push('"')
    } else if @scanner.eat(`\\`) {
      text.push('\\')
    } else {
      fail match @scanner.peek() {
        none | some('\n') => @scanner.error_at(start, "this has no closing quote")
        some('\\') => @scanner.error(`a backslash must be followed by " or \`)
        else => @scanner.error("text can't have tabs or other control characters")
      }
    }
  }
}
