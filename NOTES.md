# Notes

## Open questions
- Should a plan that presses one remover be safe from another? A search that gives up falls back on
  pressing no remover at all, as the ticket asks. So a second remover can still hide a way that
  needs the first, and the plan is then marked, or the budget runs out. Trying each set of removers
  would take more than the budget again.
- Should a refused sentence be `lost` if the earlier board's plan is marked? It's `unsure`, as for
  any search that ran out of budget, though that plan shows that it could be said. The exit code is
  1.

## Rules that must always hold
1. A press selects what was highlighted when I reacted: the time of the press, less my delay.
2. Undo gives me back exactly the words and the page that I had before my last button, and I can
   keep undoing all the way to the start.
3. If I replay the presses that were proposed for a sentence, I say exactly that sentence.
4. A temporary page never loses my place: when it closes, I'm back on the page that it covered.
5. I'm never told that a sentence can't be said when it can. A plan is marked if the search gave up,
   and only a marked plan may be harder than the best. Even then, it's at least as easy as what the
   same options find when the removers keep their places but are never pressed, and if that finds a
   way, there's a plan. A *remover* is a button with an ending that's swapped for `""`.
6. The effort that's reported is the effort that the presses take, and a plan stays within the
   limits that I gave.
7. A sentence's effort in a survey is what `plan` gives it alone, whatever else is in the list.
8. The buttons' presses and waiting add up exactly to the survey's total.
9. A board never looks better in a comparison because it lost a sentence, or because a search gave
   up.
10. A board without `linger` gives every answer that it gave before there was such a setting, except
    for the rules on removers, unwritten characters, `stay` alone, lists and the English verbs.
11. Waiting alone never changes my words.

## Other rules
- A plan counts only on presses at the middle of a highlight, so those are the ways in rule 5.
  Earlier presses wait up to half a step less each, so `run` can meet a `--max-waiting` that `plan`
  refuses, and the refusal names the aiming.
- A press that comes sooner after the last selection than the person's delay selects nothing, and
  scanning carries on. It still counts as effort.
- A board is accepted even if a page has no undo button or no way out, so rule 2 helps only where
  the helper put an undo button.
- Before there's any word, a suffix is said by itself, and so is an ending that replaces `""`.
- The budget limits the computer's work, and is the only thing that's limited by default. The
  person's effort has its own limits.
- The best way is the quickest, unless the helper asks for the fewest presses.
- No button speaks a sentence. The speech is the words that stand after the last press.
- Waiting is all the time from the start to the last press, including the person's delay.
- A highlight includes its first millisecond, and not the first of the next one.
- Two presses may have the same time. With no delay, both select something.
- Undo takes back the latest button even if that changed nothing. Selecting a group isn't undone,
  and with nothing to take back, undo does nothing.
- A page that closes by itself isn't undone either. Undo takes back the latest button, and shows the
  page on which that button was selected. If that's a temporary page, its count starts afresh.
- Only a selection makes a press too soon, and a page's closing doesn't. A press within the delay
  after it still selects from the temporary page, as if that had never closed.
- A press that comes too soon doesn't start a temporary page's count afresh, and time inside a group
  doesn't count.
- Any page that's shown by `open` is temporary for that visit, even the first page.
- A plan may wait for a temporary page to close. That costs the budget as much as trying a button.
- No press can come later than 9223372036854775807ms, so a longer wait isn't a way to say anything.
- An ending that doesn't fit leaves the words alone, but the button's page action still happens.
- An ending that's swapped for `""` doesn't fit if it's the whole word.
- A sentence has to match byte for byte, so capitals, spaces, kinds of apostrophe and the way that
  an accent is encoded all count.
- Times are whole milliseconds, and finer ones are refused. `scan` is from 1ms to 3600s, and `delay`
  is at most 3600s.
- A line, and so a comment, ends at LF, CR LF or CR.
- A board's text can't have control characters, and its words have single spaces between them.
- While the words stray from the sentence, each stray byte adds a step to the cost of trying a
  button.
- The budget also runs out if long texts or many endings make the steps cost more, on average, than
  comparing about 500 bytes each.
- Working out beforehand which words are hopeless may take as much work as the budget again. If it
  needs more, the search does without, and is then likelier to run out of budget.
- A character that no button writes is one code point, so a loose accent counts by itself. A button
  writes all of its new endings, even if they never fit or its page can't be reached.
- `plan` names an unwritten character even if there are limits. A survey doesn't name it.
- A button is a remover even if its other endings add something, or if it swaps `""` for `""`.
- A plan that's found without the removers is always marked, and is used only if it's easier than
  the one that was found with them, or there was none.
- Reading the board, listing its routes and printing the plan aren't charged to the budget. They
  take time in proportion to the board or the plan.
- In a list, `20 x` or `20x` alone is a count without a sentence. Whatever follows a count is the
  sentence, even if it begins with `#` or looks like another count.
- A count may have zeros in front, even before a comma. With a sign or a point, or with anything but
  a space or a tab after the `x`, it's part of the sentence.
- A byte-order mark that follows anything else on its line, even a space, is part of the sentence.
  In a board or in presses, only one at the start of the file is dropped.
- The most that a count can be, 1000000, is for one line. Repeats may add up to more.
- A list with no sentences is a mistake at its line 1, column 1.
- `--budget` isn't one of the limits that change how a survey words a refusal.
- What the earlier board can or can't say never changes a survey's exit code.
- A button's line in a survey isn't a total, and is never marked "(may be easier)".
- A survey charges the wait for a page to close to the next button.
