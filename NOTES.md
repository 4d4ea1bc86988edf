# Notes

## Open questions
- **Should a plan count on presses at the very start of a highlight?** It doesn't, since a person
  can't hit a first millisecond, so the ways in rule 5 are those aimed at the middle. Earlier
  presses wait up to half a step less each, so `run` can meet a `--max-waiting` that `plan` refuses,
  and its refusal names the aiming. The Swahili board says "ndiyo" in 2.6s, and plans it in 3.6s.
- **What should a press do if it comes sooner after the one before than the person's delay?** The
  person can't have seen the new choices yet, so it selects nothing and scanning carries on. It
  still counts as effort. The alternative is to select what the earlier scan had highlighted, so
  that a bounce of the switch would usually repeat a button.
- **Should a board be refused if a page has no undo button or no way out?** It's accepted, so a
  person can be stuck on such a page, and rule 2 helps only where the helper put an undo button.
- **What should a suffix do before there's any word?** It's said by itself, as "?" is, and so is an
  ending that replaces `""`. It could do nothing instead.
- **Is the search's budget the computer's work or the person's effort?** Both can be set. Only the
  computer's work is limited by default.
- **Is the best way the quickest, or the one with the fewest presses?** The quickest, unless the
  helper asks for the other.
- **When is a sentence spoken?** The brief names no button for that, so the speech is the words that
  stand after the last press.

## Rules that must always hold
1. A press selects what was highlighted when I reacted: the time of the press, less my delay.
2. Undo gives me back exactly the words and the page that I had before my last button, and I can
   keep undoing all the way to the start.
3. If I replay the presses that were proposed for a sentence, I say exactly that sentence.
4. A temporary page never loses my place: when it closes, I'm back on the page that it covered.
5. I'm never told that a sentence can't be said, or shown a harder way than there is, because the
   search gave up or overlooked something.
6. The effort that's reported is the effort that the presses take, and a plan stays within the
   limits that I gave.

## Other rules
- Waiting is all the time from the start to the last press, including the person's delay.
- A highlight includes its first millisecond, and not the first of the next one.
- Two presses may have the same time. With no delay, both select something.
- Undo takes back the latest button even if that changed nothing. Selecting a group isn't undone,
  and with nothing to take back, undo does nothing.
- An ending that doesn't fit leaves the words alone, but the button's page action still happens.
- An ending that's swapped for `""` doesn't fit if it's the whole word.
- A sentence has to match byte for byte, so capitals, spaces, kinds of apostrophe and the way that
  an accent is encoded all count.
- Times are whole milliseconds, and finer ones are refused. `scan` is from 1ms to 3600s, and `delay`
  is at most 3600s.
- A line, and so a comment, ends at LF, CR LF or CR.
- A board's text can't have control characters, and its words have single spaces between them.
- While the words stray from the sentence, each stray byte adds a step to the cost of trying a button.
- The budget also runs out if long texts or many endings make the steps cost more, on average, than
  comparing about 500 bytes each.
- Working out beforehand which words are hopeless may take as much work as the budget again. If it
  needs more, the search does without, and is then likelier to run out of budget.
- Reading the board, listing its routes and printing the plan aren't charged to the budget. They
  take time in proportion to the board or the plan.
