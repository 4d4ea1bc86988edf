// The survey command, from its command line to what it prints.
import server/scenarios { CommandResult, run_command, write_file }
import ./by_hand
import ./main {
  Position, SearchBudget, Walk, limit_on, printed, refusal, speech_after, with_boards,
}
import ./request { Measure }
import ./sample_boards { broken, detour, english, lingering_pages, thanks }
import ./sketches { Items, Sketch, most_choices }

const home = """
  scan 1s
  delay 300ms
  page mwanzo \{
    group "Nafsi" \{ button "ni" prefix open wakati  button "tu" prefix open wakati }
    button "maji"
    button "ndiyo"
    button "hapana"
    button "Tendua" undo
  }
  page wakati \{ button "na" prefix stay  button "taka"  button "penda"  button "Tendua" undo }
  """

// `home` after a helper has moved its buttons, and swapped "hapana" for "chai".
const rearranged = """
  scan 1s
  delay 300ms
  page mwanzo \{
    button "ndiyo"
    button "maji"
    group "Nafsi" \{ button "ni" prefix open wakati  button "tu" prefix open wakati }
    button "chai"
    button "Tendua" undo
  }
  page wakati \{ button "na" prefix stay  button "taka"  button "penda"  button "Tendua" undo }
  """

const quick = """
  scan 1s
  page home \{
    group "Quick" \{ button "yes" button "no" }
    button "tea" button "please" button "yes"
  }
  """

const earlier_quick =
  `scan 1s page home { button "please" group "Quick" { button "yes" button "tea" } button "no" }`

const motoring =
  `scan 1s page home { button "ndiyo" button "hapana" button "maji" button "4x4" button "gari" }`

// The English board, with a button that rubs out any letter. It's last, so it moves no other.
fn with_rub_out() -> Text {
  swaps = "abcdefghijklmnopqrstuvwxyz".char_list().map(letter => "\"{letter}\" to \"\"")
  "{english.trim_end().trim_suffix("}")} button \"Rub\" ending {swaps.join(" or ")} }"
}

// Surveys a list on a board, as the files day.txt and a.board.
fn surveyed(source: Str, list: Str, options: Str = "") -> CommandResult {
  write_file("a.board", source)
  write_file("day.txt", list)
  run_command("survey a.board day.txt {options}")
}

type LineCount = Int where 1 <= it <= 1_000_000
data ListLine { count: LineCount, walk: Walk, is_from_old_board: Bool }

// Efforts, totals and exit codes

test "a survey gives each sentence's effort, and weighs the total by the counts" with scenarios {
  with_boards(() => {
    day = "# A day at home\n10 x ninataka maji\nndiyo\n\n  19 x ndiyo  \n2 x tunapenda maji\n"
    expect surveyed(home, day) == printed(0, [
      "10 x ninataka maji: 5 presses, 6s of waiting",
      "20 x ndiyo: 1 press, 2.8s of waiting",
      "2 x tunapenda maji: 5 presses, 8s of waiting",
      "Total for 32 of 32: 80 presses, 132s of waiting",
    ])
  })
}

test "with any limit, every refusal in a survey is about the limits" with scenarios {
  with_boards(() => {
    day = "4 x yes\n2 x no\nplease\n"
    expect surveyed(quick, day, "--max-presses 1 --max-waiting 3s") == printed(1, [
      "4 x yes: no way within the limits, aiming at the middle",
      "2 x no: no way within the limits, aiming at the middle",
      "1 x please: 1 press, 2.5s of waiting",
      "Total for 1 of 7: 1 press, 2.5s of waiting",
    ])

    for limit in ["--max-presses 99", "--max-waiting 99s"] {
      expect surveyed(quick, "ugali", limit).stdout.lines()[0]
        == "1 x ugali: no way within the limits, aiming at the middle"
    }

    expect surveyed(quick, "ugali", "--budget 99").stdout.lines()[0] == "1 x ugali: can't be said"
  })
}

test "each sentence has the whole budget, and the report says where it ran out" with scenarios {
  with_boards(() => {
    expect surveyed(detour, "x x\n2 x cup\ncups", "--budget 5") == printed(3, [
      "1 x x x: the budget ran out",
      "2 x cup: 1 press, 7s of waiting (may be easier)",
      "1 x cups: 1 press, 1s of waiting",
      "Total for 3 of 4: 3 presses, 15s of waiting (may be easier)",
    ])

    expect surveyed(detour, "cup", "--budget 5").exit_code == 0
    expect surveyed(detour, "x x\ncups", "--budget 5").stdout.ends_with("1s of waiting\n")
  })
}

test "a refusal decides the exit code, wherever a spent budget comes" with scenarios {
  with_boards(() => {
    for day in ["ugali\ntea tea tea", "tea tea tea\nugali"] {
      result = surveyed(quick, day, "--budget 5")
      expect result.exit_code == 1 and result.stdout.contains("tea: the budget ran out\n")
    }
  })
}

test "a rub-out button doesn't make a plan harder" with scenarios {
  with_boards(() => {
    expect surveyed(with_rub_out(), "3 x I went to the doctor\nmy friend made tea\n")
      == printed(0, [
        "3 x I went to the doctor: 16 presses, 46s of waiting (may be easier)",
        "1 x my friend made tea: 13 presses, 35.8s of waiting (may be easier)",
        "Total for 4 of 4: 61 presses, 173.8s of waiting (may be easier)",
      ])
  })
}

test "a rub-out button doesn't take away a plan that's within the limits" with scenarios {
  with_boards(() => {
    expect surveyed(with_rub_out(), "I went to the doctor\n", "--max-presses 16") == printed(0, [
      "1 x I went to the doctor: 16 presses, 46s of waiting (may be easier)",
      "Total for 1 of 1: 16 presses, 46s of waiting (may be easier)",
    ])
  })
}

// Reading the list

test "a survey reads standard input, and writes numbers as run does" with scenarios {
  with_boards(() => {
    write_file("c.board", `scan 2s page home { button "2" button "teas" button "#1" }`)
    day = "2 teas\r\n#1 is a comment\r\n1000 x 2 teas\r\nteas #1\r\n1 x #1"
    expect run_command("survey c.board -", input: day) == printed(0, [
      "1,001 x 2 teas: 2 presses, 4s of waiting",
      "1 x teas #1: 2 presses, 8s of waiting",
      "1 x #1: 1 press, 5s of waiting",
      "Total for 1,003 of 1,003: 2,005 presses, 4017s of waiting",
    ])
  })
}

test "a count may have commas, either x, and any blanks before the x" with scenarios {
  with_boards(() => {
    day = "1,000 x ndiyo\n20x ndiyo\n5 X hapana\n3\tx\tmaji\n4x4 gari\n2  x 4x4 gari\n"
    expect surveyed(motoring, day) == printed(0, [
      "1,020 x ndiyo: 1 press, 0.5s of waiting",
      "5 x hapana: 1 press, 1.5s of waiting",
      "3 x maji: 1 press, 2.5s of waiting",
      "3 x 4x4 gari: 2 presses, 8s of waiting",
      "Total for 1,031 of 1,031: 1,034 presses, 549s of waiting",
    ])

    expect surveyed(motoring, "ndiyo\n1,00 x maji\n")
      == refusal(2, "day.txt:2:1: a count's commas must mark thousands, as in 1,000")
  })
}

test "saved lists can be joined, each with its byte-order mark" with scenarios {
  with_boards(() => {
    lines = ["ndiyo", "# At school", "5 x hapana", "", "ndiyo"]
    expect surveyed(motoring, lines.map(line => "\u{feff}{line}\r\n").join("")) == printed(0, [
      "2 x ndiyo: 1 press, 0.5s of waiting",
      "5 x hapana: 1 press, 1.5s of waiting",
      "Total for 7 of 7: 7 presses, 8.5s of waiting",
    ])
  })
}

test "a mistake in the list gives its place, and no report" with scenarios {
  with_boards(() => {
    expect surveyed(quick, "yes\n# never\n0 x no\n")
      == refusal(2, "day.txt:3:1: a count must be from 1 to 1000000")
    expect run_command("survey a.board -", input: "# nothing")
      == refusal(2, "standard input:1:1: this list has no sentences")
    expect run_command("survey a.board missing") == refusal(2, "missing: no such file or folder")
    expect run_command("survey a.board").exit_code == 2
  })
}

// --against

test "a comparison weighs only the sentences that both boards can say" with scenarios {
  with_boards(() => {
    write_file("old.board", home)
    day = "10 x ninataka maji\n20 x ndiyo\n4 x maji\n15 x hapana\n5 x chai\nugali\n"
    expect surveyed(rearranged, day, "--against old.board") == printed(1, [
      "10 x ninataka maji: 5 presses, 8s of waiting; before: 5 presses, 6s of waiting; harder",
      "20 x ndiyo: 1 press, 0.8s of waiting; before: 1 press, 2.8s of waiting; easier",
      "4 x maji: 1 press, 1.8s of waiting; before: 1 press, 1.8s of waiting; same",
      "15 x hapana: can't be said; before: 1 press, 3.8s of waiting; lost",
      "5 x chai: 1 press, 3.8s of waiting; before: can't be said; gained",
      "1 x ugali: can't be said; before: can't be said; neither",
      "Total for 39 of 55: 79 presses, 122.2s of waiting",
      "Compared on 34: 74 presses, 103.2s of waiting; before: 74 presses, 123.2s of waiting",
    ])

    expect surveyed(rearranged, "chai", "--against old.board").exit_code == 0
  })
}

test "a sentence is lost with the only button that wrote one of its characters" with scenarios {
  with_boards(() => {
    write_file("old.board", thanks.replace("}", `button "!" suffix }`))
    expect surveyed(thanks, "3 x thank you!\n2 x teas\n", "--against old.board") == printed(1, [
      "3 x thank you!: can't be said; before: 2 presses, 5s of waiting; lost",
      "2 x teas: 2 presses, 4s of waiting; before: 2 presses, 4s of waiting; same",
      "Total for 2 of 5: 4 presses, 8s of waiting",
      "Compared on 2: 4 presses, 8s of waiting; before: 4 presses, 8s of waiting",
    ])
  })
}

test "with no budget, nothing is compared" with scenarios {
  with_boards(() => {
    write_file("b.board", earlier_quick)
    expect surveyed(quick, "2 x yes\nno\n", "--budget 0 --against b.board") == printed(3, [
      "2 x yes: the budget ran out; before: the budget ran out; unsure",
      "1 x no: the budget ran out; before: the budget ran out; unsure",
      "Total for 0 of 3: 0 presses, 0s of waiting",
      "Compared on 0: 0 presses, 0s of waiting; before: 0 presses, 0s of waiting",
    ])
  })
}

test "a board gains nothing from a search that gave up on the earlier one" with scenarios {
  with_boards(() => {
    write_file("old.board", detour)
    plain = `scan 2s page p { button "cup" button "x" }`
    expect surveyed(plain, "cup\nx x", "--budget 5 --against old.board") == printed(0, [
      "1 x cup: 1 press, 1s of waiting; before: 1 press, 7s of waiting (may be easier); unsure",
      "1 x x x: 2 presses, 6s of waiting; before: the budget ran out; unsure",
      "Total for 2 of 2: 3 presses, 7s of waiting",
      "Compared on 0: 0 presses, 0s of waiting; before: 0 presses, 0s of waiting",
    ])
  })
}

test "a mistake in the earlier board gives its place, and no report" with scenarios {
  with_boards(() => {
    write_file("broken", broken)
    expect surveyed(quick, "yes", "--against broken")
      == refusal(2, "broken:2:24: there's no page called c")
  })
}

// --buttons

test "--buttons lists where the effort goes, with the most waiting first" with scenarios {
  with_boards(() => {
    day = "10 x ninataka maji\n20 x ndiyo\n5 x ninataka chai\n3 x maji maji\n"
    expect surveyed(home, day, "--buttons") == printed(1, [
      "10 x ninataka maji: 5 presses, 6s of waiting",
      "20 x ndiyo: 1 press, 2.8s of waiting",
      "5 x ninataka chai: can't be said",
      "3 x maji maji: 2 presses, 3.6s of waiting",
      "Total for 33 of 38: 76 presses, 126.8s of waiting",
      "",
      "mwanzo > ndiyo: 20 uses, 20 presses, 56s of waiting",
      "mwanzo > maji: 16 uses, 16 presses, 28.8s of waiting",
      "wakati > taka: 10 uses, 10 presses, 18s of waiting",
      "mwanzo > Nafsi > ni: 10 uses, 20 presses, 16s of waiting",
      "wakati > na: 10 uses, 10 presses, 8s of waiting",
      "mwanzo > Nafsi > tu: 0 uses, 0 presses, 0s of waiting",
      "mwanzo > hapana: 0 uses, 0 presses, 0s of waiting",
      "wakati > penda: 0 uses, 0 presses, 0s of waiting",
    ])
  })
}

test "buttons that look alike keep separate lines" with scenarios {
  with_boards(() => {
    twins = `scan 2s page p { button "a" button "a" button "a" word "b" }`
    expect surveyed(twins, "1000 x a b", "--buttons").stdout.lines()[3..] == [
      "p > a: 1,000 uses, 1,000 presses, 5000s of waiting",
      "p > a: 1,000 uses, 1,000 presses, 1000s of waiting",
      "p > a: 0 uses, 0 presses, 0s of waiting",
    ]
  })
}

test "a plan that may not be the easiest still counts for its buttons" with scenarios {
  with_boards(() => {
    expect surveyed(detour, "2 x cup", "--budget 5 --buttons").stdout.lines()[1..4] == [
      "Total for 2 of 2: 2 presses, 14s of waiting (may be easier)",
      "",
      "p > cup: 2 uses, 2 presses, 14s of waiting",
    ]
  })
}

// All of the options together

test "the fewest presses decide the verdicts and the buttons that are used" with scenarios {
  with_boards(() => {
    write_file("b.board", earlier_quick)
    options = "--least presses --buttons --against b.board"
    expect surveyed(quick, "3 x yes\n2 x no\ntea please\n", options) == printed(0, [
      "3 x yes: 1 press, 3.5s of waiting; before: 2 presses, 2s of waiting; easier",
      "2 x no: 2 presses, 2s of waiting; before: 1 press, 2.5s of waiting; harder",
      "1 x tea please: 2 presses, 4s of waiting; before: 3 presses, 3.5s of waiting; easier",
      "Total for 6 of 6: 9 presses, 18.5s of waiting",
      "Compared on 6: 9 presses, 18.5s of waiting; before: 11 presses, 14.5s of waiting",
      "",
      "home > yes: 3 uses, 3 presses, 10.5s of waiting",
      "home > Quick > no: 2 uses, 4 presses, 4s of waiting",
      "home > please: 1 use, 1 press, 2.5s of waiting",
      "home > tea: 1 use, 1 press, 1.5s of waiting",
      "home > Quick > yes: 0 uses, 0 presses, 0s of waiting",
    ])
  })
}

test "a survey charges the wait for a page to close to the next button" with scenarios {
  with_boards(() => {
    source = "scan 1s linger 1 {lingering_pages}"
    write_file("old.board", "scan 1s {lingering_pages}")
    expect surveyed(source, "2 x unyes", "--buttons --against old.board").stdout.lines()[..6] == [
      "2 x unyes: 2 presses, 7s of waiting; before: can't be said; gained",
      "Total for 2 of 2: 4 presses, 14s of waiting",
      "Compared on 0: 0 presses, 0s of waiting; before: 0 presses, 0s of waiting",
      "",
      "home > yes: 2 uses, 2 presses, 11s of waiting",
      "home > un-: 2 uses, 2 presses, 3s of waiting",
    ]
  })
}

test "a survey is what a helper would get by adding up each sentence's own plan" (
  sketch: Sketch,
  old_second_page: Items,
  moved: Position,
  lines: [ListLine; 5],
  least: Measure,
  budget: SearchBudget,
  max_presses: Position?,
) with scenarios {
  with_boards(() => {
    var old_sketch = Sketch { ..sketch, second: old_second_page }
    old_sketch.home.swap(0, moved % most_choices)
    write_file("new", sketch.source())
    write_file("old", old_sketch.source())

    var list = "", counts = Map<Text, Int>()
    for line in lines {
      speaker = if line.is_from_old_board { "old" } else { "new" }
      said = speech_after(speaker, line.walk.map(position => sketch.wait_for(position)))
      sentence = if said.is_empty() { sketch.alphabet.first } else { said }
      list.add("{line.count} x {sentence}\n")
      counts.get_or_insert(sentence, 0) += line.count
    }

    options = "--least {least.name} --budget {budget} {limit_on(max_presses)}"
    entries = counts.map((sentence, count) => by_hand.Entry {
      sentence,
      count,
      planned: run_command("plan new '{sentence}' {options}"),
      before: run_command("plan old '{sentence}' {options}"),
    })

    expect run_command("survey new - --against old --buttons {options}", input: list)
      == by_hand.survey(sketch, entries, least.name, max_presses is not none)
  })
}
