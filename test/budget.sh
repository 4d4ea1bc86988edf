#!/bin/sh
# Checks that --budget bounds the time that $PROGRAM takes to plan, whatever is large about the
# input, and that a sentence with a plain way still gets a plan.
set -eu

budget=1000000
cpu_seconds=5  # about four times what the slowest case takes

repeat() { awk -v n="$1" -v text="$2" 'BEGIN { while (n-- > 0) printf "%s", text }'; }

# Prints a button with that many endings, each between two words of five letters.
endings() {
  awk -v n="$1" '
    function word(  text, i) {
      for (i = 0; i < 5; i++) {
        seed = (seed * 75 + 74) % 65537
        text = text sprintf("%c", 97 + seed % 26)
      }
      return "\"" text "\""
    }
    BEGIN { while (n-- > 0) print (seed ? "or" : "button \"past\" ending"), word(), "to", word() }'
}

# With these no words are hopeless, so the search goes on until its budget is spent.
erasers() {
  awk 'BEGIN {
    printf "button \"rub out\" ending \"a\" to \"\""
    for (c = 98; c <= 122; c++) printf " or \"%c\" to \"\" ", c
  }'
}
no_erasers() { :; }

# The ways in which an input can be large. Each prints buttons or sets the sentence.
some_endings() { endings 100; }
many_endings() { endings 10000; }
same_endings() { echo 'button "-" ending "q" to "k"'; repeat 50000 'or "q" to "k" '; }
long_ending() { echo "button \"-\" ending \"$(repeat 50000 q)\" to \"k\""; }
long_word() { echo "button \"-\" suffix \"$(repeat 100000 q)\""; }
many_undos() { repeat 100000 'button "Undo" undo '; }
long_sentence() { sentence="$(repeat 300 'maji ')maji"; }

failed=0
check() {
  sentence="$(repeat 30 'maji ')maji"
  {
    echo 'scan 1s page home { button "a" suffix button "b" suffix button "maji"'
    for part in "$@"; do "$part"; done
    echo '}'
  } > board

  (ulimit -t "$cpu_seconds"; exec "$PROGRAM" plan board "$sentence" --budget "$budget") > plan &&
    [ "$("$PROGRAM" run board plan | sed -n 1p)" = "$sentence" ] ||
    { echo "no plan in time with: $*"; failed=1; }
}

# Tries each way of being large, alone and with each other one.
set -- some_endings many_endings same_endings long_ending long_word many_undos long_sentence
for first in "$@"; do
  shift
  for erasing in no_erasers erasers; do
    check "$erasing" "$first"
    for second in "$@"; do check "$erasing" "$first" "$second"; done
  done
done

exit "$failed"
