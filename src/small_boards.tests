// Generated boards that are small enough to try every run on.
//
// A `Sketch` has more shapes, timings and scripts, but too many runs for that. These boards vary
// only in what six buttons do. Each has a group and an undo button, no round has more than three
// choices, and the texts are chosen to fit the endings. So a few presses can reach every choice,
// undo, and let the highlight come round again.
import ./board { Board }
import ./search { board_of }

pub table Words | source: Str {
  nothing       | ""
  word          | `word "a"`
  phrase        | `word "ab a"`
  prefix        | `prefix "a"`
  other         | `prefix "b"`
  suffix        | `suffix "b"`
  space         | "space"
  swap          | `ending "a" to "b"`
  grow          | `ending "b" to "ba" or "" to "b"`
  shrink        | `ending "ab" to "b"`
  erase         | `ending "b" to ""`
}

pub table Pages | source: Str {
  close         | "close"
  stay          | "stay"
  go_first      | "go first"
  go_second     | "go second"
  open          | "open second"
}

pub type Buttons = [(Words, Pages); 6]

fn button_source(change: Words, move: Pages) -> Text {
  // A board can't have stay alone.
  words: Words = if change is :nothing and move is :stay { :space } else { change }
  "button \"x\" {words.source} {move.source}"
}

pub fn small_board(buttons: Buttons, settings: Str = "") -> Board {
  [a, b, c, d, e, f] =
    buttons.map(((change, move)) => button_source(change, move)) else panic("there are six")
  first = "page first \{ {a} group \"g\" \{ {b} {c} } {d} }"
  board_of("delay 6s {settings} {first} page second \{ {e} button \"u\" undo {f} }")
}
