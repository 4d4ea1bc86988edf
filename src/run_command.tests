// The run command, from its command line to what it prints.
import server/scenarios { CommandResult, run_command, write_file }
import ./main { printed, refusal, with_boards }
import ./sample_boards { broken, lingering_pages, negatives }

// Runs presses on the lingering pages, as the file a.board.
fn lingered(settings: Str, presses: Str, options: Str = "") -> CommandResult {
  write_file("a.board", "{settings}\n{lingering_pages}\n")
  run_command("run a.board {options}", input: presses)
}

test "run prints the speech and its effort" with scenarios {
  with_boards(() => {
    write_file("presses", "0.5s 1s 1.5s 2s 2.5s 4s 4.5s 5s")
    said = CommandResult { stdout: "ninataka maji\n8 presses, 5s of waiting\n" }
    expect run_command("run swahili presses") == said
    expect run_command("run swahili -", input: "0.5s 1s 1.5s 2s 2.5s 4s 4.5s 5s") == said
    expect run_command("run swahili") == CommandResult { stdout: "\n0 presses, 0s of waiting\n" }
  })
}

test "a trace shows each press, and how undo restores the words and the page" with scenarios {
  with_boards(() => {
    expect run_command("run swahili --trace", input: "0.5s 1s 1.1s 2.5s 6s").stdout.lines() == [
      `0.5s     # group  Nafsi`,
      `1s       # button ni           page wakati     "ni"`,
      `1.1s     # too soon`,
      `2.5s     # button ta           page vitenzi    "nita"`,
      `6s       # button Tendua       page wakati     "ni"`,
      `ni`,
      `5 presses, 6s of waiting (1 too soon)`,
    ]
  })
}

test "undo takes back an ending, a word and a prefix, past a press that was too soon"
    with scenarios {
  with_boards(() => {
    write_file("a.board", negatives)
    presses = "0.7s 1.4s 1.5s 3.1s 5.8s 9.5s 13.2s 15.9s\n"
    expect run_command("run a.board --trace", input: presses) == printed(0, [
      `0.7s     # group  Nafsi`,
      `1.4s     # button ni           page vitenzi    "ni"`,
      `1.5s     # too soon`,
      `3.1s     # button taka         page mwanzo     "nitaka"`,
      `5.8s     # button -i           page mwanzo     "nitaki"`,
      `9.5s     # button Tendua       page mwanzo     "nitaka"`,
      `13.2s    # button Tendua       page vitenzi    "ni"`,
      `15.9s    # button Tendua       page mwanzo     ""`,
      "",
      `8 presses, 15.9s of waiting (1 too soon)`,
    ])
  })
}

test "a board and its presses may have a byte-order mark, and any line ends" with scenarios {
  with_boards(() => {
    lines = [
      "\u{feff}scan 1s # speed",
      `page p {`,
      `  button "s" suffix`,
      `  button "one" ending "s" to ""`,
      `  button "cup" prefix`,
      `  button "-y" ending "ie" to "y"`,
      "}\r",
    ]

    write_file("a.board", lines.join("\r"))
    write_file("presses.txt", "\u{feff}0.5s 2s # s stays\r4.5s 8s\r\n10.5s 11s 12500ms\n")
    expect run_command("run a.board presses.txt")
      == printed(0, ["s cupcup", "7 presses, 12.5s of waiting"])
  })
}

test "bad input is refused, with its file and place" with scenarios {
  with_boards(() => {
    write_file("broken", broken)
    expect run_command("run broken") == refusal(2, "broken:2:24: there's no page called c")
    expect run_command("run missing") == refusal(2, "missing: no such file or folder")
    expect run_command("run swahili missing") == refusal(2, "missing: no such file or folder")
    expect run_command("run swahili", input: "2s 1s")
      == refusal(2, "standard input:1:4: this press is earlier than the one before it, at 2s")
    write_file("binary", [u8(0xff)])
    expect run_command("run swahili binary") == refusal(2, "binary: not UTF-8 text")
  })
}

test "a button whose only action is stay is a mistake, which suggests word stay" with scenarios {
  with_boards(() => {
    write_file(
      "a.board",
      """
        scan 1s
        page home \{ button "Things" open things }
        page things \{
          button "hot" stay
          button "tea"
          button "Back" close
        }
        """,
    )

    expect run_command("run a.board", input: "0.5s 1s\n")
      == refusal(2, "a.board:4:10: stay alone does nothing; to say the label, write word stay")
  })
}

test "a second page action is a mistake, at that action" with scenarios {
  with_boards(() => {
    write_file("a.board", "scan 1s\npage home \{\n  button \"tea\" word stay close\n}\n")
    rule = "a button has undo alone, or one word action and then one page action"
    expect run_command("run a.board", input: "0.5s\n") == refusal(2, "a.board:3:26: {rule}")
  })
}

test "a temporary page closes by itself, with no line in a trace" with scenarios {
  with_boards(() => {
    expect lingered("scan 1s\nlinger 2", "0.5s 9s", "--trace") == printed(0, [
      `0.5s     # button Things       page things     ""`,
      `9s       # button yes          page home       "yes"`,
      `yes`,
      `2 presses, 9s of waiting`,
    ])
  })
}

test "a temporary page has its last millisecond, and not the next" with scenarios {
  with_boards(() => {
    presses = "0.5s 6.499s 7s 7.5s 13.5s 14s"
    expect lingered("scan 1s\nlinger 2", presses, "--trace") == printed(0, [
      `0.5s     # button Things       page things     ""`,
      `6.499s   # group  Food`,
      `7s       # button rice         page home       "rice"`,
      `7.5s     # button Things       page things     "rice"`,
      `13.5s    # button Things       page things     "rice"`,
      `14s      # button tea          page home       "rice tea"`,
      `rice tea`,
      `6 presses, 14s of waiting`,
    ])
  })
}

test "a word is still unfinished after its page has closed" with scenarios {
  with_boards(() => {
    expect lingered("linger 1\nscan 1s", "1.5s 7s")
      == printed(0, ["unyes", "2 presses, 7s of waiting"])
  })
}

test "the count starts afresh after a button that leaves the page showing" with scenarios {
  with_boards(() => {
    expect lingered("scan 1s\nlinger 1", "0.5s 2s 3.5s 6s 7.5s")
      == printed(0, ["hot hot beans", "5 presses, 7.5s of waiting"])
  })
}

test "the count starts afresh after a group, and not after a press that's too soon" with scenarios {
  with_boards(() => {
    expect lingered("scan 1s\ndelay 300ms\nrounds 2\nlinger 1", "0.8s 3.6s 3.8s 13s")
      == printed(0, ["yes", "4 presses, 13s of waiting (1 too soon)"])
  })
}

test "a page that was reached by go stays, and a temporary page closes onto it" with scenarios {
  with_boards(() => {
    expect lingered("scan 1s\nlinger 1", "3.5s 24s 25.5s 29s")
      == printed(0, ["please please", "4 presses, 29s of waiting"])
  })
}

test "without linger a temporary page stays, and linger 0 is a mistake" with scenarios {
  with_boards(() => {
    expect lingered("scan 1s", "0.5s 9s 9.5s") == printed(0, ["rice", "3 presses, 9.5s of waiting"])
    expect lingered("scan 1s\nlinger 0", "0.5s")
      == refusal(2, "a.board:2:8: linger must be a whole number, from 1 up")
  })
}
