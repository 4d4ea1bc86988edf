import ./message { Message }
import ./sketches { LineEnd, PageName, Sketch }

const sample = """
  scan 1.5s delay 300ms rounds 3  # Amina's settings
  page home \{
    group "Who" \{
      group "Me" \{ button "ni" prefix open tense }
      button "mama"
    }
    button "Undo" undo
  }
  page tense \{ button "now" prefix "na" go home }
  """

fn mistake(text: Str) -> Text {
  _ = parse_board(text) catch e { return "{e.line}:{e.column} {e.message}" }
  "none"
}

fn with_button(button: Str) -> Text { "scan 1s page home \{\nbutton {button}\n}" }

fn action_of(button: Str) -> Action {
  :button(parsed) = parse_board(with_button(button)).pages[0].choices[0] else panic("a button")
  parsed.action
}

test "a board has its timing, pages and nested groups" {
  parsed = parse_board(sample)
  expect parsed.timing == Timing { step: 1500, delay: 300, rounds: 3 }
  expect parsed.page(parsed.start).name == "home" and parsed.page(PageId(1)).name == "tense"
  expect parsed.pages[0].choices[0] is :group(who) and parsed.group(who).label == "Who"
  expect parsed.groups.map(group => (group.label, group.choices.size)) == [("Me", 1), ("Who", 2)]
  expect parsed.groups[0].choices[0] == :button(Button {
    id: ButtonId(0),
    label: "ni",
    action: :act(:prefix("ni"), :open(PageId(1))),
  })
}

test "there's no delay and there are two rounds unless the board says so" {
  expect parse_board(with_button(`"a"`)).timing == Timing { step: 1000, delay: 0, rounds: 2 }
}

test "each kind of action" {
  expect action_of(`"habari yako"`) == :act(:word("habari yako"), :close)
  expect action_of(`"a" word stay`) == :act(:word("a"), :stay)
  expect action_of(`"a" suffix "\"#\\"`) == :act(:suffix(`"#\`), :close)
  expect action_of(`"a" space go home`) == :act(:space, :go(PageId(0)))
  expect action_of(`"a" close`) == :act(:nothing, :close)
  expect action_of(`"a" undo`) == :undo
  expect action_of(`"a" ending "y" to "ies" or "" to "s"`)
    == :act(:endings([Ending { from: "y", to: "ies" }, Ending { from: "", to: "s" }]), :close)
}

test "mistakes in the settings" {
  expect mistake("") == "1:1 expected scan, delay, rounds, linger or page"
  expect mistake("page a") == "1:1 set the speed before the first page, as in: scan 1s"
  expect mistake("scan 0s") == "1:6 scan must be from 1ms to 3600s"
  expect mistake("delay 3601s") == "1:7 delay can't be more than 3600s"
  expect mistake("rounds 0") == "1:8 rounds must be a whole number, from 1 up"
  expect mistake("scan 1s\nscan 2s") == "2:1 scan is set twice"
}

test "linger goes anywhere among the settings" {
  settings =
    each("linger 3 scan 1s rounds 1", "scan 1s linger 3 rounds 1", "rounds 1 scan 1s linger 3")
  expect parse_board(settings + ` page linger { button "a" open linger }`).timing
    == Timing { step: 1000, delay: 0, rounds: 1, linger: 3 }
}

test "linger is a whole number from 1 up" {
  value = each("0", "-1", "+1", "1.5", "2s", "two", `"2"`, "", "9223372036854775808")
  expect mistake("linger {value}") == "1:8 linger must be a whole number, from 1 up"
}

test "linger is set at most once, before the first page" {
  expect mistake("linger 1\nlinger 1") == "2:1 linger is set twice"
  expect mistake(with_button(`"a" } linger 1`)) == "2:14 expected page"
}

test "mistakes in pages and groups" {
  expect mistake("scan 1s\npage a \{}") == "2:1 this needs at least one button"
  expect mistake(with_button(`"a" group "b" {}`)) == "2:12 this needs at least one button"
  expect mistake(with_button(`"a" group "b" { button "c"`)) == "1:9 this has no closing }"
  expect mistake(with_button(`"a" open food`)) == "2:17 there's no page called food"
  expect mistake(with_button(`"a" } page home {`)) == "2:19 there's already a page called home"
  expect mistake(with_button(`"a" go "home"`)) == "2:15 expected a page's name, without quotes"
  expect mistake(with_button(`"a" } delay 1s`)) == "2:14 expected page"
}

test "mistakes in buttons" {
  expect mistake(with_button("a")) == `2:8 expected text in "quotes"`
  expect mistake(with_button(`"a`)) == "2:8 this has no closing quote"
  expect mistake(with_button(`" " undo`)) == "2:8 a label can't be blank"
  expect mistake(with_button(`"a\n"`)) == `2:10 a backslash must be followed by " or \`
  expect mistake(with_button("\"a\tb\"")) == "2:10 text can't have tabs or other control characters"
  expect mistake(with_button(`"a" sufix`)) == "2:12 expected an action, button, group or }"
  expect mistake(with_button(`"a" ending "a" "i"`)) == "2:23 expected to"
  expect mistake(with_button(`"a" ending "a b" to ""`)) == "2:19 an ending can't have a space"
}

test "words can't be empty or have stray spaces" {
  button = each(`"a "`, `" a" prefix`, `"a" word "a  b"`, `"a" suffix ""`)
  expect mistake(with_button(button)).contains("expected words with single spaces")
}

test "a button can't have actions that contradict each other" {
  actions = each("undo stay", "word undo", "undo undo", "word space", "stay close", "stay word")
  expect mistake(with_button("\"a\" {actions}")).contains("a button has undo alone, or one")
}

test "a mistake is at the action that's out of order, or at the label if undo isn't alone" {
  rule = "a button has undo alone, or one word action and then one page action"
  expect mistake(with_button(`"a" ` + each("word undo", "undo undo", "stay word", "word space")))
    == "2:17 {rule}"
  expect mistake(with_button(`"a" undo word stay close`)) == "2:27 {rule}"
  expect mistake(with_button(`"a" ` + each("undo word", "undo stay", "undo word close")))
    == "2:8 {rule}"
}

test "the first action that's out of place is still read for its own mistakes, but no later one" {
  expect mistake(with_button(`"a" stay ending "a" "i"`)) == "2:28 expected to"
  expect mistake(with_button(`"a" stay go "home"`)) == "2:20 expected a page's name, without quotes"
  expect mistake(with_button(`"a" stay word go "home"`)).starts_with("2:17 a button has undo alone")
}

test "whatever its actions, a button that's accepted can change the words or the page" {
  words = each("", "word", "prefix", "suffix", "space", `ending "i" to "a"`)
  page = each("", "close", "stay", "go home", "open home")
  button = "\"a\" {words} {page}"
  if mistake(with_button(button)) != "none" {
    expect words == "" and page == "stay"
    return
  }

  // It's pressed on another page, a temporary one, in the middle of a word.
  :act(change, move) = action_of(button) else panic("it isn't undo")
  before = Message.new(PageId(0)).acted(:prefix("ni"), :open(PageId(1)))
  after = before.acted(change, move)
  expect (after.words, after.is_open, after.view) != (before.words, before.is_open, before.view)
}

test "a damaged board is read or refused, without a panic" (position: u16, new_byte: u8?) {
  var damaged = copy sample.bytes
  at = Int(position) % damaged.size
  if new_byte is some(byte) { damaged[at] = byte } else { damaged.truncate(at) }
  _ = mistake(damaged.utf8_lossy())
}

fn written_choices(board: Board, choices: [Choice]) -> Text {
  listed = choices.map(choice => match choice {
    :group(id) =>
      "group \"{board.group(id).label}\" {written_choices(board, board.group(id).choices)}"
    :button(button) => "button \"{button.label}\" {written_action(board, button.action)}"
  })

  "\{ {listed.join(" ")} }"
}

fn written_action(board: Board, action: Action) -> Text {
  :act(change, move) = action else return "undo"
  words = match change {
    :nothing => ""
    :word(text) => "word \"{text}\" "
    :prefix(text) => "prefix \"{text}\" "
    :suffix(text) => "suffix \"{text}\" "
    :endings(swaps) => {
      listed = swaps.map(swap => "\"{swap.from}\" to \"{swap.to}\"").join(" or ")
      "ending {listed} "
    }
    :space => "space "
  }

  words + match move {
    :close => "close"
    :stay => "stay"
    :go(id) => "go {board.page(id).name}"
    :open(id) => "open {board.page(id).name}"
  }
}

test "a board is written back as it was read, in whatever order its pages are named" (
  sketch: Sketch,
) {
  parsed = parse_board(sketch.source())
  Sketch { step, delay, rounds, linger, .. } = sketch
  expect parsed.timing == Timing { step, delay, rounds, linger }
  expect parsed.page(parsed.start).name == "home"
  written = parsed.pages.map(page => "page {page.name} {written_choices(parsed, page.choices)}")
  expect written.sorted() == PageName.all.map(page => sketch.page_source(page))
}

test "however its lines end, a board is the same and has the same line numbers" (
  sketch: Sketch,
  ends: [LineEnd; 3],
) {
  spread = sketch.source().replace(" button ", "\nbutton ")
  lines = spread.lines()
  var text = ""
  for at, line in lines { text.add(line + ends[at % ends.size].source()) }

  expect parse_board(text) == parse_board(sketch.source())
  expect mistake(text + "oops") == "{lines.size + 1}:1 expected page"
}
