# Notes

## Rules that must always hold
1. A press selects what was highlighted when I reacted: the time of the press, less my delay.
2. Undo gives me back exactly the words and the page that I had before my last button, and I can
   keep undoing all the way to the start.
3. If I replay the presses that were proposed for a sentence, I say exactly that sentence, within
   the limits that I gave.
4. Waiting alone never changes my words, and a temporary page never loses my place: when it closes,
   I'm back on the page that it covered.
5. I'm never told that a sentence can't be said when it can. A plan is marked if the search gave up,
   and only a marked plan may be harder than the best. The ways that count here are those that
   press at the middle of each highlight.
6. If the same options find a way when the removers keep their places but none is pressed, I get a
   plan that's at least as easy. One remover may still hide a way that needs another. A *remover* is
   a button that swaps any ending, even `""`, for `""`, whatever its other endings do.
7. The effort that's reported is the effort that the presses take. In a survey, a sentence's effort
   is what `plan` gives it alone, and the buttons' presses and waiting add up exactly to the total.
8. A board never looks better in a comparison because it lost a sentence, or because a search gave
   up. Even a refusal against a marked plan is `unsure`.

## Other rules

### Boards and presses
- Times are whole milliseconds, and finer ones are refused. `scan` is from 1ms to 3600s, and `delay`
  is at most 3600s.
- A line, and so a comment, ends at LF, CR LF or CR.
- In a board or in presses, a byte-order mark is dropped only at the start of the file.
- A board's text can't have control characters, and its words have single spaces between them.
- A board is accepted even if a page has no undo button or no way out, so rule 2 helps only where
  the helper put an undo button.
- A highlight includes its first millisecond, and not the first of the next one.
- Two presses may have the same time. With no delay, both select something.

### Words and pages
- No button speaks a sentence. The speech is the words that stand after the last press.
- Before there's any word, a suffix is said by itself, and so is an ending that replaces `""`.
- An ending that's swapped for `""` doesn't fit if it's the whole word. If no ending fits, the words
  are left alone, but the button's page action still happens.
- Undo takes back the latest button even if that changed nothing, and does nothing if there's none
  to take back. If it brings back a temporary page, that page's count starts afresh.
- Any page that's shown by `open` is temporary for that visit, even the first page.
- Time inside a group doesn't count toward `linger`, and a press that comes too soon doesn't start
  the count afresh.
- A page's closing doesn't make a press too soon. A press within the delay after it still selects
  from the temporary page, as if that had never closed.

### Plans
- A sentence has to match byte for byte, so capitals, spaces, kinds of apostrophe and the way that
  an accent is encoded all count.
- A press that's earlier than the middle of its highlight waits up to half a step less. So `run` can
  meet a `--max-waiting` that `plan` refuses, and the refusal names the aiming.
- No press can come later than 9223372036854775807ms, so a longer wait isn't a way to say anything.
- A character that no button writes is one code point, so a loose accent counts by itself. A button
  writes all of its new endings, even if they never fit or its page can't be reached. `plan` names
  the character even if there are limits, and a survey doesn't name it.
- If the plans with and without the removers are equally easy, the one with them is shown.

### The budget
- Waiting for a page to close costs as much as trying a button. While the words stray from the
  sentence, each stray byte adds a step to either.
- The budget also runs out if long texts or many endings make the steps cost more, on average, than
  comparing about 500 bytes each.
- Working out beforehand which words are hopeless may take as much work as the budget again. If it
  needs more, the search does without, and is then likelier to run out of budget.
- Reading the board, listing its routes and printing the plan aren't charged to the budget. They
  take time in proportion to the board or the plan.

### Lists and surveys
- Whatever follows a count is the sentence, even if it begins with `#` or looks like another count.
  A count with nothing after it is a mistake, and a list with no sentences is one at its line 1,
  column 1.
- A count may have zeros in front, even before a comma. Its limit is for one line, so repeats may
  add up to more.
- A byte-order mark that follows anything else on its line, even a space, is part of the sentence.
- With `--max-presses` or `--max-waiting`, a survey words every refusal as "no way within the
  limits". `--budget` isn't such a limit.
- What the earlier board can or can't say never changes a survey's exit code.
- A button's line in a survey is never marked "(may be easier)".
