# Notes

## Open questions
- **What should a press do if it comes sooner after the one before than the person's delay?** The
  person can't have seen the new choices yet, so it selects nothing and scanning carries on. It
  still counts as effort.
- **Is the search's budget the computer's work or the person's effort?** Both can be set. Only the
  computer's work is limited by default.
- **Is the best way the quickest, or the one with the fewest presses?** The quickest, unless the
  helper asks for the other.
- **When is a sentence spoken?** The brief names no button for that, so the speech is the words that
  stand after the last press.

## Rules that must always hold
1. A press selects what was highlighted when I reacted: the time of the press, less my delay.
2. Undo gives me back exactly the words and the page that I had before my last button, and I can
   keep undoing all the way to the start.
3. If I replay the presses that were proposed for a sentence, I say exactly that sentence.
4. A temporary page never loses my place: when it closes, I'm back on the page that it covered.
5. I'm never told that a sentence can't be said, or shown a harder way than there is, because the
   search gave up or overlooked something.
6. The effort that's reported is the effort that the presses take, and a plan stays within the
   limits that I gave.
