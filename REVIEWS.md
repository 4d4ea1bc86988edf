# Reviews

## 2027-01-09, at 36abee0

**No bug found.**

### What was tried
- 2,000 random boards against a separate model written from README.md, with nested groups, endings,
  undo, all three line endings, and with and without `linger`. That was 6,000 runs with presses at
  the edges of highlights, 9,000 plans with and without limits, and 1,800 surveys. Plans were
  compared with every aimed run of up to eight presses (fewer on boards that branch a lot),
  including those that undo or wait. All agreed.
- Surveys on four boards without `linger`, at five budgets, against the build from before that
  setting. The output was identical.
- Emoji, accents and invisible characters, an empty sentence, odd values for the options and for
  `linger`, a board cut short at every byte, boards through pipes and links, closed input and
  output, and the program piped into itself.
- Boards with 120 irregular verbs, 3,000 endings or 2,300 pages, and 100 KB sentences. No plan took
  more than 2 seconds or 500 MB.

### For the owner to decide
Each of these follows README.md or NOTES.md, but could hurt a user. The worst is first.

1. **One button that takes an ending away can hide a lost sentence.** Add
   `button "one" ending "ies" to "y" or "s" to ""` to the English board. Then survey `thank you!`
   against a copy that also has `button "!" suffix`. Nothing on the new board writes `!`, but the
   verdict is `unsure`, not `lost`, and the exit code is 3, not 1. A budget 100 times as large gives
   the same, though `plan` advises a larger one. Should such a sentence be refused outright?
2. **A rub-out button makes a survey slow, and marks nearly every plan.** With
   `ending "a" to "" or … "z" to ""` on the English board's letters page, 1,000 sentences of up to
   nine words took 94 seconds, against 0.1 without it. With `linger 2` too, 724 of the 739 plans
   were marked "(may be easier)". `--budget 50000` took 1 second, for a total within 0.03%. Should a
   survey have a smaller default budget?
3. **A plan's times don't allow for earlier slips.** The Swahili plan for `ndiyo` is `2.8s 3.6s`.
   Pressing at `2.4s 4s`, each within half a step of the plan, says `hapana`: no in place of yes.
   The margin counts from the previous press. Should a plan also show the gaps between presses?
4. **Undo just after a page closes by itself takes away a word.** With `linger`, select a button
   with `word stay`, let its page close, and select undo. The page comes back, but the word is gone.
   Someone who was only too slow may have wanted just the page.
5. **A count that's written a little differently becomes part of the sentence.** `20x ndiyo`,
   `20 X ndiyo`, a tab before the `x`, and `1,000 x ndiyo` (which is how a survey prints it) each
   count once and "can't be said". So does a line that begins with a byte-order mark, where two
   lists were joined, and there the cause is invisible. Should these be mistakes in the list?
6. **A sentence can be refused for its typing.** On the Swahili board `ng'ombe` has a plan, but
   `ng’ombe`, with a word processor's apostrophe, "can't be said", and so does `Ndiyo`.
7. **A page with no way out is accepted without a warning.** After `x` on
   `scan 1s page a { button "x" word go b button "U" undo } page b { button "y" }`, the person can
   neither undo nor leave. `linger` doesn't help, since the page was reached by `go`.
8. **`plan` can refuse a limit that the person could meet.** It refuses `ndiyo --max-waiting 3s` on
   the Swahili board, though `2.3s 2.6s` says it. The refusal does name the aiming.

## 2027-01-09, second review, at bf64470

**No bug found.** This review looked where the first didn't.

### What was tried
- Long plans, of up to 128 presses, against a separate search on about 3,000 random boards. The
  limits were set at each best trade of presses for waiting, and just under it. All 13,500 plans
  and 4,400 refusals agreed. Another 3,100 searches ran out of budget, and weren't compared.
- Boards with real irregular verbs and plurals (up to 500 endings), a 10,000-word vocabulary as a
  survey, and paragraphs of up to 400 words with limits that don't bind.
- Every Unicode character but NUL, space and the line ends, in a label, through plan, run and survey.
  Each was said exactly or refused as a mistake in the board.
- 12,000 sample boards with a word or two changed, with presses up to the latest time. None crashed.
- Sentences that look like options, files in other encodings, joined boards and joined plans, slow
  and non-blocking pipes, a terminal, a limit on the output's size, and a 300 MB file of presses.
- README.md's release command on a clean clone, and its examples of run, plan and survey.

### For the owner to decide
Each of these follows README.md, but could hurt a user. The worst is first. "The rub-out button" is
`button "Rub" ending "a" to "" or … "z" to ""`, put last on the English board's letters page so that
it moves no other button.

1. **A plan that "may be easier" can be far harder.** With the rub-out button, `I went to the doctor`
   is planned at 21 presses and 66.6s. The plan from before, 16 presses and 46s, still says it.
   `we went to school` got its old plan back with 100 times the budget, which took 44 seconds and
   5 GB. The plans are marked, as the survey's ticket asked. But rule 5 in NOTES.md says that I'm
   never shown a harder way because the search gave up. Should that rule allow a marked plan?
2. **An irregular ending also changes longer words.** On
   `scan 1s page a { button "heat" button "-ed" ending "eat" to "ate" or "" to "ed" }`, the presses
   `0.5s 2s` say `hate`. The helper has to think of each such word and list it first. Should there
   be an ending that fits only a whole word?
3. **Adding `stay` to a plain button silences it.** `button "hot"` says `hot`, but
   `button "hot" stay` says nothing, and needs to be `word stay`. As written, it changes neither
   the words nor the page. Should such a button be a mistake in the board?
4. **Irregular verbs multiply a survey's time.** 1,000 sentences took 0.2 seconds on the English
   board, 11 with 366 endings, and 34 with 504. With the rub-out button too, just 20 sentences took
   79 seconds, so 1,000 would take about an hour. `--budget 50000` gave the same total for the 20 in
   0.6 seconds. This adds weight to the first review's second point.
5. **The English sample board says `gos`.** That's `go` and then `-s`, so `goes` has to be spelled.
   Plans also use accidents that nobody would think of, such as `we` and `-ing` for `wing`, which
   makes a board look easier than it is.
6. **NOTES.md is a little off about counts.** It says that with "other spacing around the `x`", a
   count is part of the sentence. With two spaces after the `x`, it's still a count. The program
   does what the survey's ticket asked, so it's the note that could change.
