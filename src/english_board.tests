// The words that the English sample board builds.
import server/scenarios
import ./main { speech_after, with_boards }
import ./parser
import ./sample_boards { english }

// What the English board says after a verb and an ending, each given by its place in its group.
fn verb_form(group: Int, verb: Int, ending: Int) -> Text {
  gaps = [1, group, verb, 3, ending].map(position => 1000 + 1200 * position)
  speech_after("english", gaps)
}

test "the English board says goes and felt" with scenarios {
  with_boards(() => {
    expect [verb_form(1, 0, 0), verb_form(0, 3, 2)] == ["goes", "felt"]
  })
}

test "each of the English board's verbs takes all three endings" with scenarios {
  with_boards(() => {
    forms: List<List<Text>> = [
      ["wants wanting wanted", "needs needing needed", "likes liking liked", "feels feeling felt"],
      ["goes going went", "makes making made", "helps helping helped", "plays playing played"],
    ]

    // The verbs are counted on the board, so a new one needs its forms here.
    parsed = parser.parse_board(english)
    for group, name in ["Feel", "Do"] {
      verbs = parsed.groups.first_where(found => found.label == name) else panic("a group of verbs")
      said = List.filled_by(verbs.choices.size, verb => {
        List.filled_by(3, ending => verb_form(group, verb, ending)).join(" ")
      })

      expect said == forms[group]
    }
  })
}
