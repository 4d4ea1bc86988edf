// Boards that more than one file of tests uses.

pub const swahili: Str = embed "../boards/swahili.board"
pub const english: Str = embed "../boards/english.board"

// With a budget of 5, "cups" gets its easiest plan, "cup" gets a harder one, and "x x" gets none.
pub const detour =
  `scan 2s page p { button "cups" button "-" ending "s" to "" button "x" button "cup" }`

// It has "!" only in a label, and its remover keeps a search from ever finishing.
pub const thanks = `scan 1s page home { button "thank you" button "tea" button "-s" suffix "s"`
  + ` button "one!" ending "s" to "" }`

// It has a group in a group, and undo on a temporary page.
pub const negatives = """
  scan 1s
  delay 200ms
  page mwanzo \{
    group "Nafsi" \{
      button "ni" prefix open vitenzi
      group "Hapana" \{ button "si" prefix open vitenzi  button "hatu" prefix open vitenzi }
    }
    button "chai"
    button "-i" ending "a" to "i"
    button "Tendua" undo
  }
  page vitenzi \{ button "na" prefix stay  button "taka"  button "Tendua" undo }
  """

// It names a page that isn't there, at line 2, column 24.
pub const broken = "scan 1s\npage a \{ button \"b\" go c }"

// These need settings in front of them.
pub const lingering_pages = """
  page home \{
    button "Things" open things
    button "un-" prefix "un" open things
    button "yes"
    button "More" go more
  }
  page things \{
    button "tea"
    button "hot" word stay
    group "Food" \{ button "rice" button "beans" }
  }
  page more \{
    button "please"
    button "Things" open things
  }
  """
