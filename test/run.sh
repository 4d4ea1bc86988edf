#!/bin/sh
# Runs the built program, $PROGRAM, through real pipes and on large inputs, in an empty folder.
set -eu

expect() {
  [ "$2" = "$3" ] || { printf '%s: expected\n%s\nbut got\n%s\n' "$1" "$3" "$2"; exit 1; }
}

# Plans a sentence, and pipes the plan to run.
round_trip() {
  expect "$1" "$("$PROGRAM" plan "$1" "$2" | "$PROGRAM" run "$1" | sed -n 1p)" "$2"
}

repeat() { awk -v n="$1" -v text="$2" 'BEGIN { while (n-- > 0) printf "%s", text }'; }

# A million presses: half of them add words, and the others undo all but the first.
echo 'scan 2s page home { button "maji" button "Undo" undo }' > small.board
awk 'BEGIN {
  for (i = 0; i <= 500000; i++) print ++now "s"
  for (i = 0; i < 500000; i++) print (now += 2) "s"
}' > presses
expect "a long session" "$("$PROGRAM" run small.board presses)" "maji
1,000,001 presses, 1500001s of waiting"
expect "a long trace" "$("$PROGRAM" run small.board presses --trace | grep -c button)" 1000001

# About the longest sentence that fits in a command's argument.
round_trip small.board "$(repeat 24000 'maji ')maji"

# Every word here has to wait for its page to close.
pages='page home { button "maji" word open other } page other { button "chai" word stay }'
echo "scan 2s linger 3 $pages" > linger.board
awk 'BEGIN { for (i = 0; i < 1000000; i++) print (1 + 7 * i) "s" }' > waits
expect "a million closings" "$("$PROGRAM" run linger.board waits | tr ' ' '\n' | grep -c maji)" 1000000
round_trip linger.board "$(repeat 24000 'maji ')maji"

# This wait ends at the very latest time that a press can have, and there's no time for a second.
echo "scan 1ms linger 9223372036854775807 $pages" > forever.board
round_trip forever.board "maji maji"
expect "the longest waits" \
  "$(printf '1000000 x maji maji\nmaji maji maji\n' | "$PROGRAM" survey forever.board - | sed 1d)" \
  "1 x maji maji maji: can't be said
Total for 1,000,000 of 1,000,001: 2,000,000 presses, 9223372036854775807000s of waiting"

# A million lines with the largest count, on the slowest board. The total is too large for 64 bits.
echo 'scan 3600s delay 3600s page home { button "chai" button "maji" }' > slow.board
repeat 1000000 '1000000 x maji maji\n' > day
expect "a long list" "$("$PROGRAM" survey slow.board - --against slow.board --buttons < day | sed 1d)" \
  "Total for 1,000,000,000,000 of 1,000,000,000,000: 2,000,000,000,000 presses, 18000000000000000s of waiting
Compared on 1,000,000,000,000: 2,000,000,000,000 presses, 18000000000000000s of waiting; \
before: 2,000,000,000,000 presses, 18000000000000000s of waiting

home > maji: 2,000,000,000,000 uses, 2,000,000,000,000 presses, 18000000000000000s of waiting
home > chai: 0 uses, 0 presses, 0s of waiting"

# Ten thousand words, on a hundred temporary pages.
awk 'BEGIN {
  print "scan 1s delay 250ms page home {"
  for (p = 0; p < 100; p++) print "button \"topic\" open topic" p
  print "button \"-s\" ending \"1\" to \"s\" }"
  for (p = 0; p < 100; p++) {
    print "page topic" p " {"
    for (g = 0; g < 10; g++) {
      print "group \"row\" {"
      for (w = 0; w < 10; w++) print "button \"w" p g w "\""
      print "}"
    }
    print "}"
  }
}' > wide.board
round_trip wide.board "$(repeat 20 'w9999 w000 w424s ')w1234"
awk 'BEGIN { for (n = 100; n < 600; n++) print "w" n, "w9" n }' > day
"$PROGRAM" survey wide.board day --buttons > out
expect "a wide survey" "$(grep -c ' x ' out) $(grep -c ' > ' out) $(grep -c ': 1 use,' out)" \
  "500 10101 1000"

# Groups that nest far deeper than a stack could.
{
  echo 'scan 1s page home {'
  repeat 200000 'group "g" { '
  echo 'button "deep"'
  repeat 200001 '} '
} > deep.board
round_trip deep.board deep
expect "a deep survey" "$(echo deep | "$PROGRAM" survey deep.board - --buttons | sed -n 4p)" \
  "home$(repeat 200000 ' > g') > deep: 1 use, 200,001 presses, 100000.5s of waiting"

# Any letter can be rubbed out here, so nothing is hopeless and the whole default budget is used.
# The letter is on the board, but nothing says a space before it.
awk 'BEGIN {
  print "scan 1s page home {"
  for (c = 97; c <= 122; c++) printf "button \"%c\" suffix\n", c
  printf "button \"rub out\" ending \"a\" to \"\""
  for (c = 98; c <= 122; c++) printf " or \"%c\" to \"\"", c
  print " }"
}' > endless.board
code=0
"$PROGRAM" plan endless.board " a" > out 2> err || code=$?
expect "an endless search" "$code $(cat out err)" \
  "3 oneswitch: the budget ran out, but a larger --budget may find a way"

# Lost output mustn't look like a sentence that can't be said.
if [ -w /dev/full ]; then
  for command in "plan small.board maji" "run small.board presses" "survey small.board day" \
    --help "plan --help"; do
    code=0
    "$PROGRAM" $command > /dev/full 2> err || code=$?
    expect "$command on a full disk" "$code" 4
  done
fi
