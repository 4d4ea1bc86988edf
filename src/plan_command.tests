// The plan command, from its command line to what it prints.
import server/scenarios { run_command, write_file }
import ./main {
  Position, SearchBudget, Walk, limit_on, printed, refusal, speech_after, with_boards,
}
import ./request { Measure }
import ./sample_boards { detour, english, lingering_pages, negatives, thanks }
import ./sketches { Sketch }

const over_limits =
  "this board can't say that within the limits, by presses at the middle of each highlight"

type Gap = Int where 0 <= it <= 20
type Gaps = List<Gap> where it.size <= 8

// A sketch's labels have a "0", and "ű" has the first byte of "ũ" and "ū".
type Typed = first | second | space | from_label | look_alike
type Typing = List<Typed> where it.size <= 4

test "a plan lists each press, and then the speech and its effort" with scenarios {
  with_boards(() => {
    expect run_command("plan swahili sitaki").stdout.lines() == [
      `0.8s     # group  Nafsi`,
      `5.6s     # button si           page vitenzi    "si"`,
      `6.4s     # group  Hisia`,
      `7.2s     # button taka         page mwanzo     "sitaka"`,
      `11s      # group  Mwisho`,
      `11.8s    # button -i           page mwanzo     "sitaki"`,
      `# sitaki`,
      `# 6 presses, 11.8s of waiting`,
    ]
  })
}

test "a plan may go through a group in a group, and an ending" with scenarios {
  with_boards(() => {
    write_file("a.board", negatives)
    expect run_command("plan a.board 'sitaki chai'") == printed(0, [
      `0.7s     # group  Nafsi`,
      `2.4s     # group  Hapana`,
      `3.1s     # button si           page vitenzi    "si"`,
      `4.8s     # button taka         page mwanzo     "sitaka"`,
      `7.5s     # button -i           page mwanzo     "sitaki"`,
      `9.2s     # button chai         page mwanzo     "sitaki chai"`,
      `# sitaki chai`,
      `# 6 presses, 9.2s of waiting`,
    ])
  })
}

test "a plan can be given to run, and says its sentence with the same effort" with scenarios {
  with_boards(() => {
    for (name, sentence) in [
      ("swahili", "ninakupenda mama"),
      ("swahili", "nitapikiwa ugali nyumbani?"),
      ("swahili", "ninataka maziwa ya ng'ombe tafadhali"),
      ("english", "I am making tea."),
      ("english", "the babies liked you?"),
      ("english", "you need unhappy goats"),
    ] {
      planned = run_command("plan {name} \"{sentence}\"").stdout
      said = run_command("run {name}", input: planned).stdout.lines()
      expect said[0] == sentence and planned.ends_with("# {said[0]}\n# {said[1]}\n")
    }
  })
}

test "a plan may wait for a page to close" with scenarios {
  with_boards(() => {
    write_file("a.board", "scan 1s linger 1 {lingering_pages}")
    expect run_command("plan a.board unyes") == printed(0, [
      `1.5s     # button un-          page things     "un"`,
      `7s       # button yes          page home       "unyes"`,
      `# unyes`,
      `# 2 presses, 7s of waiting`,
    ])
  })
}

test "waiting for a page to close saves a press, if the limits allow it" with scenarios {
  with_boards(() => {
    pages = `page home { button "un-" prefix "un" open things  button "happy" }`
      + ` page things { button "tea" word stay  button "Back" close }`

    write_file("a.board", "scan 2s linger 1 {pages}")
    expect run_command("plan a.board unhappy --least presses") == printed(0, [
      `1s       # button un-          page things     "un"`,
      `8s       # button happy        page home       "unhappy"`,
      `# unhappy`,
      `# 2 presses, 8s of waiting`,
    ])

    expect run_command("plan a.board unhappy --max-presses 2 --max-waiting 7999ms")
      == refusal(1, over_limits + ` (the search got as far as "un")`)
  })
}

test "no way and no budget left have their own exit codes" with scenarios {
  with_boards(() => {
    expect run_command("plan swahili 'ninataka x'")
      == refusal(1, `this board can't say that: no button writes "x" (U+0078)`)
    expect run_command("plan swahili 'ninataka ?'")
      == refusal(1, `this board can't say that (the search got as far as "ninataka")`)
    expect run_command("plan swahili maji --budget 0")
      == refusal(3, "the budget ran out, but a larger --budget may find a way")
    expect run_command("plan swahili maji --budget=-1").exit_code == 2
  })
}

test "plan names the first character that no button writes, even with no budget" with scenarios {
  with_boards(() => {
    write_file("b", thanks)
    expect run_command("plan b 'that’s tea!' --budget 0")
      == refusal(1, `this board can't say that: no button writes "’" (U+2019)`)
    expect run_command("plan b 'thank you!'")
      == refusal(1, `this board can't say that: no button writes "!" (U+0021)`)
    expect run_command("plan b 'tea🙂' --max-presses 1")
      == refusal(1, `this board can't say that: no button writes "🙂" (U+1F642)`)
  })
}

test "a helper can trade waiting for presses, and limit either" with scenarios {
  with_boards(() => {
    write_file("b", `scan 2s page p { button "a" suffix button "x" button "y" button "aa" }`)
    expect run_command("plan b aa").stdout.ends_with("# 2 presses, 2s of waiting\n")
    for options in ["--least presses", "--max-presses 1", "--least presses --max-waiting 7s"] {
      expect run_command("plan b aa {options}").stdout.ends_with("# 1 press, 7s of waiting\n")
    }

    expect run_command("plan b aa --max-waiting 1999ms")
      == refusal(1, over_limits + ` (the search got as far as "a")`)
    expect run_command("plan b aa --max-waiting=-1s").exit_code == 2
    expect run_command("plan b aa --max-presses=-1").exit_code == 2
  })
}

test "plan doesn't flatly deny a limit that early presses can meet" with scenarios {
  with_boards(() => {
    expect run_command("run swahili", input: "2.3s 2.6s").stdout
      == "ndiyo\n2 presses, 2.6s of waiting\n"
    expect run_command("plan swahili ndiyo --max-waiting 3s") == refusal(1, over_limits)
  })
}

test "a limit on waiting is in whole milliseconds, like any other time" with scenarios {
  with_boards(() => {
    expect run_command("plan swahili ndiyo --max-waiting 3.6s").exit_code == 0
    for limit in ["3.6005s", "3600001us"] {
      expect run_command("plan swahili ndiyo --max-waiting {limit}")
        == refusal(2, "--max-waiting: has to be whole milliseconds, from 0s up (see --help)")
    }
  })
}

test "the second search's plan is marked, and it has only the same budget again" with scenarios {
  with_boards(() => {
    write_file("a.board", detour)
    expect run_command("plan a.board 'x x' --budget 6") == printed(0, [
      `5s       # button x            page p          "x"`,
      `10s      # button x            page p          "x x"`,
      `# x x`,
      `# 2 presses, 10s of waiting`,
      `# The budget ran out, so there may be an easier way.`,
    ])

    spent = run_command("plan a.board 'x x' --budget 5")
    expect spent.exit_code == 3 and spent.stdout.is_empty()
    expect spent.stderr.ends_with("but a larger --budget may find a way\n")
  })
}

test "a button that takes endings away doesn't keep a long sentence from being found"
    with scenarios {
  with_boards(() => {
    eraser = `button "plain" ending "s" to "" or "ing" to "" or "ed" to ""`
    write_file("b", english.replace(`button "Spell"`, eraser + ` button "Spell"`))
    sentence = "I want to go to school tomorrow with my friends"
    planned = run_command("plan b '{sentence}' --budget 100000").stdout
    expect planned.ends_with("# The budget ran out, so there may be an easier way.\n")
    expect run_command("run b", input: planned).stdout.lines()[0] == sentence
  })
}

test "whatever run says can be planned within that effort, and run says it again" (
  sketch: Sketch,
  walk: Walk,
  least: Measure,
) with scenarios {
  with_boards(() => {
    write_file("b", sketch.source())
    gaps = walk.map(position => sketch.wait_for(position))
    sentence = speech_after("b", gaps)
    limits = "--max-presses {walk.size} --max-waiting {gaps.sum()}ms"
    planned = run_command("plan b '{sentence}' --least {least.name} {limits}")
    said = run_command("run b", input: planned.stdout).stdout.lines()
    expect planned.exit_code == 0 and said[0] == sentence
    expect planned.stdout.ends_with("# {said[0]}\n# {said[1]}\n")
  })
}

test "against presses at any times, a plan loses at most half a step each, and says why" (
  sketch: Sketch,
  gaps: Gaps,
) with scenarios {
  with_boards(() => {
    write_file("b", sketch.source())
    sentence = speech_after("b", gaps.map(gap => Int(gap)))
    waiting = gaps.sum()
    command = "plan b '{sentence}' --max-presses {gaps.size} --max-waiting"
    expect run_command("{command} {waiting + gaps.size * (sketch.step / 2)}ms").exit_code == 0

    tight = run_command("{command} {waiting}ms")
    if tight.exit_code != 0 {
      expect tight.exit_code == 1 and tight.stderr.starts_with("oneswitch: {over_limits}")
    }
  })
}

test "on any budget, plan refuses by a character just when no button writes it" (
  sketch: Sketch,
  typing: Typing,
  budget: SearchBudget,
  max_presses: Position?,
) with scenarios {
  with_boards(() => {
    write_file("b", sketch.source())
    characters = typing.map(typed => match typed {
      :first => sketch.alphabet.first
      :second => sketch.alphabet.second
      :space => " "
      :from_label => "0"
      :look_alike => "ű"
    })

    planned =
      run_command("plan b '{characters.join("")}' --budget {budget} {limit_on(max_presses)}")
    if characters.first_where(c => c != " " and not sketch.written().contains(c)) is some(missing) {
      expect planned.exit_code == 1 and planned.stdout.is_empty()
      expect planned.stderr.contains("can't say that: no button writes \"{missing}\" (U+")
    } else {
      expect not planned.stderr.contains("no button writes")
    }
  })
}
