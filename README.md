# oneswitch

Some people speak by pressing one switch as a highlight moves past the choices on a communication
board. Every sentence costs them presses and waiting, and how much depends on how the board is laid
out. oneswitch is for the helpers who make those boards. You write a board as a text file, and
oneswitch shows what a sentence, or a whole day's talk, would cost on it.

Build it in this folder, where all of the examples below are run:

    stet release -o out/oneswitch

There's a Swahili and an English board to start from in boards/, and
[Writing a board](#writing-a-board) explains how to make your own. The last section says
[what's proved and what's only tested](#whats-proved-checked-and-tested).

## Planning a sentence

`plan BOARD SENTENCE` finds the easiest way to say a sentence.

    $ out/oneswitch plan boards/swahili.board sitaki
    0.8s     # group  Nafsi
    5.6s     # button si           page vitenzi    "si"
    6.4s     # group  Hisia
    7.2s     # button taka         page mwanzo     "sitaka"
    11s      # group  Mwisho
    11.8s    # button -i           page mwanzo     "sitaki"
    # sitaki
    # 6 presses, 11.8s of waiting

Each line gives the time of a press, counted from the start, and what it selects. A button's line
also has the page and the words that show after it. The last line is the *effort*, which is the
number of presses and all the time up to the last one.

Each press is aimed at the middle of its highlight, plus the time that the person takes to react.
The plan is the easiest of all that are aimed in that way, unless its last line says that
[the budget ran out](#when-the-budget-runs-out).

| Option | What it does |
|-|-|
| `--least presses` | Finds the fewest presses. The default is the least waiting. |
| `--max-presses 12`, `--max-waiting 45s` | Limits the person's effort, which has no limit by default. |
| `--budget 50000` | Limits the computer's work. The default is 5000000 steps. |

If the board can't say the sentence, `plan` tells you so.

    $ out/oneswitch plan boards/english.board "thank you!"
    oneswitch: this board can't say that: no button writes "!" (U+0021)

## Running presses

`run BOARD PRESSES` prints what some timed presses say. Presses are times from the start, such as
`1.5s` or `1500ms`, in order. They come from a file, or from standard input if you name none.

    $ echo 0.5s 1s 1.5s 2s 2.5s 4s 4.5s 5s | out/oneswitch run boards/swahili.board
    ninataka maji
    8 presses, 5s of waiting

Add `--trace` to see what each press did. A plan is itself a list of presses, so you can run it:

    $ out/oneswitch plan boards/english.board "I am making tea." | out/oneswitch run boards/english.board
    I am making tea.
    14 presses, 35.6s of waiting

## Surveying a day's talk

`survey BOARD LIST` plans every sentence in a list, which is a file, or `-` for standard input. The
list has a sentence on each line, which may begin with how often it's said.

    $ printf '10 x ninataka maji\n20 x ndiyo\n5 x ninataka x\n' > day.txt
    $ out/oneswitch survey boards/swahili.board day.txt
    10 x ninataka maji: 8 presses, 7.4s of waiting
    20 x ndiyo: 2 presses, 3.6s of waiting
    5 x ninataka x: can't be said
    Total for 30 of 35: 120 presses, 146s of waiting

A line gives the effort of saying its sentence once, and the total weighs each by its count. The
options of `plan` apply to each sentence by itself, so a survey takes as long as all of its plans.
If it's slow, see [When the budget runs out](#when-the-budget-runs-out).

### Writing a list

Blank lines and those that begin with `#` are skipped, and a repeated sentence's counts add up.

A count is from 1 to 1000000. It's written as a digit, any more digits and commas, any spaces or
tabs, `x` or `X`, and then a space, a tab or the line's end. So `20x ndiyo` and `1,000 X ndiyo` have
counts, and anything else, such as `4x4 gari`, is all sentence. Commas must mark thousands, or the
line is a mistake. Byte-order marks at the very start of a line are dropped, so saved lists can be
joined.

### Comparing two boards

`--against OLD` adds each sentence's result on an earlier board, and a verdict. This earlier board
has no button for `ndiyo`, so the word had to be spelled.

    $ sed 's/"ndiyo"/"sawa"/' boards/swahili.board > old.board
    $ out/oneswitch survey boards/swahili.board day.txt --against old.board
    10 x ninataka maji: 8 presses, 7.4s of waiting; before: 8 presses, 7.4s of waiting; same
    20 x ndiyo: 2 presses, 3.6s of waiting; before: 11 presses, 29.8s of waiting; easier
    5 x ninataka x: can't be said; before: can't be said; neither
    Total for 30 of 35: 120 presses, 146s of waiting
    Compared on 30: 120 presses, 146s of waiting; before: 300 presses, 670s of waiting

| Verdict | Meaning |
|-|-|
| `easier`, `harder`, `same` | Both boards have a plan. They're compared by the `--least` measure, and the other breaks ties. |
| `gained`, `lost`, `neither` | Only this board has a plan, only the earlier one has, or neither has. |
| `unsure` | The budget ran out on either board. That's the verdict even if that board has a plan, or the other refuses the sentence. |

The `Compared on` line weighs only the easier, harder and same sentences, on both boards. A lost
sentence is on neither side of that line, so look for `lost` too.

### Seeing where the effort goes

`--buttons` ends the report with a line for each button except undo, with the most waiting first. A
button's effort includes selecting its groups, and any wait for a page to close before it. The lines
add up to the total. Here are the first three:

    $ out/oneswitch survey boards/swahili.board day.txt --buttons | grep ' > ' | head -3
    mwanzo > Haraka > ndiyo: 20 uses, 40 presses, 72s of waiting
    mwanzo > Vitu: 10 uses, 10 presses, 18s of waiting
    mwanzo > Nafsi > ni: 10 uses, 20 presses, 16s of waiting

## Writing a board

A board begins with its timing, and then lists its pages. `#` starts a comment.

    scan 1s        # how long each choice is highlighted
    delay 300ms    # how long the person takes to press (0s if it's left out)
    rounds 2       # how often a group is scanned before it's left (2 if it's left out)
    linger 2       # how often a temporary page is scanned before it closes (never if it's left out)

    page mwanzo {  # The person starts on the first page.
      group "Nafsi" {
        button "ni" prefix open wakati
        button "tu" prefix open wakati
      }
      button "soma"
      button "-e" ending "a" to "e"
      button "Tendua" undo
    }

    page wakati {
      button "sasa" prefix "na"
      button "baadaye" prefix "ta"
      button "Tendua" undo
    }

The highlight goes round a page's choices in order. Selecting a group starts a scan of its choices,
which may be groups too. After a button, or a group's last round, scanning starts again at the top
of the page. A press selects what was highlighted one `delay` earlier. If it comes less than one
`delay` after the start or the last selection, it selects nothing, but still counts as effort.

A button with no action adds its label as a word. Otherwise it has `undo` alone, or a word action, a
page action, or one of each in that order. `stay` alone would do nothing, so it's a mistake in the
board. To say the label and keep the page, write `word stay`.

| Word action | What it does |
|-|-|
| `word "maji"` | Adds a word or a phrase, after a space. |
| `prefix "ni"` | The same, but the next word or prefix joins it with no space. Use it for letters too. |
| `suffix "ni"` | Joins the last word, and finishes it. Use it for punctuation too. |
| `ending "y" to "ies" or "" to "s"` | Swaps the first of these endings that fits, and finishes the word. `""` always fits. |
| `space` | Finishes a word that's made of prefixes. |

`word`, `prefix` and `suffix` use the label if they have no text. Inside quotes, write `\"` for a
quote and `\\` for a backslash.

| Page action | What it does |
|-|-|
| `go herufi` | Changes to that page. |
| `open wakati` | Shows that page as a temporary one, in place of any other temporary page. |
| `close`, or no page action | Closes a temporary page, and so goes back to the page that it covered. |
| `stay` | Keeps a temporary page open. |

`undo` takes back the latest button's words and its change of page, and can be repeated back to the
start.

With `linger`, someone who opens a temporary page by mistake can just wait. If they select nothing
while the highlight goes round it that many times, it closes, and the highlight moves straight on to
the first choice of the page that it covered. The count starts afresh after a button that leaves the
page showing, and after a group's last round. The words stay as they are, even an unfinished one.
Closing isn't a press and has no line in a trace, but its time counts as waiting. A plan waits for a
page to close when that's the easiest way. Only temporary pages close, and any other is scanned for
as long as it takes.

## When the budget runs out

A search gives up when it has used its `--budget` of steps, of which trying a button is one. Very
long texts or hundreds of endings use the budget up sooner. If the search had found a way by then,
the plan is *marked*: its last line says that there may be an easier way. A survey puts
`(may be easier)` after a marked plan, and after a total that includes one.

That mostly happens on a board with a *remover*, which is a button with an ending that's swapped for
`""`, such as one that rubs out a letter. There, a search that gives up is followed by a second one,
in which the removers keep their places but are never pressed, and the easier plan is shown. It's
still marked, since a way that presses a remover may be easier. The second search leaves out all of
the removers, so one remover can still hide a way that needs another.

**A smaller `--budget` makes a survey quick on a board with a remover,** though its plans may be
harder. On the English board with a rub-out button, one helper's 200 sentences took 29 seconds by
default, and under one second with `--budget 50000`, with the same efforts. This example adds a
button that rubs out three letters to the end of the English board:

    $ sed '$s/}/button "Rub" ending "a" to "" or "e" to "" or "t" to "" }/' boards/english.board > rub.board
    $ echo '3 x I went to the doctor' | out/oneswitch survey rub.board - --budget 50000
    3 x I went to the doctor: 16 presses, 46s of waiting (may be easier)
    Total for 3 of 3: 48 presses, 138s of waiting (may be easier)

On the hardest boards that were tried, a search with the default budget took up to 5 seconds and
600 MB. The second search has the whole budget again, so a board with a remover may take twice the
work.

A sentence with a character, other than a space, that no button writes is refused whatever the
budget. A button writes only the text that its word action adds, which may be its label.

## Exit codes

| Exit code | Meaning |
|-|-|
| 0 | The command did what was asked, though a plan may be marked. |
| 1 | The board can't say the sentence, or not within the limits on effort by presses at the middle of each highlight. |
| 2 | There's a mistake in the board, the presses, the list or the command line. |
| 3 | The budget ran out with no way found. There may still be one. |
| 4 | The output couldn't be written. |

A survey exits with 1 if the board refuses any sentence, or else with 3 if the budget ran out on one
with no way found. It prints the whole report either way.

## What's proved, checked and tested

What's *proved* is shown by `stet prove` to hold for every input. What's *checked* is looked at by
the program each time that it runs. What's *only tested* has been tried on many inputs, by
`stet test --scripts`. In short, what a press selects, undo and the page actions are proved, and
every plan is checked by replaying it. That a plan is the easiest is only tested.

### Proved

These hold for any board. The proofs begin once the board, the presses, the list and the options
have been read, and end before the answer is printed. They don't rule out a crash or a long wait.
- **Scanning.** A press selects the choice that was highlighted one delay earlier, in the group or
  on the page that was being scanned then. Scanning then starts again, in the selected group or at
  the top of the page. A press selects nothing only if it comes less than one delay after the start
  or the last selection, and then scanning carries on. A button changes the words and the page by
  its own action.
- **Waiting.** It never changes the words, or finishes one. It changes the page only on a board with
  `linger`, where a temporary page closes after just that many rounds, onto the page that it
  covered.
- **Aim.** A press that's aimed at the middle of a highlight, plus the delay, still selects that
  choice if it's early or late by less than half a step. That's measured from the previous
  selection, so being early or late moves the right time for every later press. It also holds after
  a page closes by itself. That a plan's presses are aimed in this way is only tested.
- **Undo.** An undo button gives back exactly the words and the page from before the latest button
  that's still to be undone, all the way to the start. Groups, too-soon presses and pages that
  closed by themselves in between make no difference. A page that had closed before that button
  stays closed.
- **Pages.** Each page action does what its table above says. However many temporary pages are
  opened or kept, closing one shows the page that the person last went to.
- **Words.** They're always whole characters, with single spaces between words and none around. Only
  undo takes anything from a word before the last. That each word action builds the right word is
  only tested.
- **Effort.** A replay makes each press once and in order. Its effort is the number of presses and
  the time of the last one.
- **Parts of the search.** It lists every button, however deep its group, with the right effort for
  selecting it. It tracks the words correctly, and never judges them hopeless while they could still
  become the sentence. If it stops for its budget, the result is "the budget ran out" or a plan
  whose last line says so. Such a plan is no harder than the second search's, and the budget isn't
  said to have run out if that found a way. That the second search leaves out just the removers,
  and how the two plans are ranked, are only tested.
- **Unwritten characters.** When a sentence is refused for a character, the word actions that were
  checked can't say it, in any order. That those are all of the board's word actions, and that the
  first such character is always found, are only tested.
- **Surveys.** Each sentence gets the plan that `plan` finds for it alone, on each board, and a
  search that gave up never becomes a refusal. The total is those plans' efforts, weighed by the
  counts.
- **Comparisons.** Each verdict follows from the two searches' results as its table says. Both sides
  of the Compared line weigh just the sentences whose searches finished with a plan on both boards.
  So it shows fewer presses, or less waiting, only if one of those sentences now has a plan that's
  easier by that measure.

It isn't proved that a plan is the easiest, or that a sentence that's refused for any other reason
really can't be said. Both are only tested, and a survey's totals and verdicts rely on them.

### Checked on every call

Before a plan is printed or used in a survey, its text is read back and replayed. It has to say
exactly the sentence, with no more presses or waiting than the options allow. It's proved that no
plan skips this check. If one failed it, the program would crash rather than show it. `--buttons`
also checks that each plan ends with a button, and presses only those that it lists. Given that,
it's proved that the buttons' presses and waiting add up to the total.

### Only tested

- **Input and output.** Tests cover reading boards, times, lists and the command line, the printed
  text, and the exit codes. That includes a survey's "(may be easier)" marks, and which board it
  shows as the earlier one. Generated boards are read and written back, and are planned and run
  through the command line.
- **Buttons in a survey.** Tests cover which button is charged for each press, and the order of the
  buttons. Whole surveys of generated boards are compared with adding up what `plan` prints for each
  sentence.
- **The search as a whole.** It's compared with every run of up to five presses on small boards.
  It's also compared with runs of up to twelve (fewer where the board branches a lot) on generated
  boards with nested groups and text that isn't ASCII, with limits, and with budgets that cut it
  short. Both kinds of board are tried with and without `linger`. Against presses at any times, a
  plan has to wait no more than half a step longer for each. On small budgets, boards with removers
  are compared with the same boards with undo buttons in those places.
- **Whole replays.** They're compared with a millisecond-by-millisecond film of the screen.
- **Size.** test/run.sh tries a million presses, a 120 KB sentence, a 10,000-word board and a list
  of a million lines.
- **Time.** test/budget.sh checks that the budget bounds the search's time, on boards with many
  endings, long texts and many choices.
