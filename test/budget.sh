#!/bin/sh
# Checks that --budget bounds the time that $PROGRAM takes to plan.
set -eu

awk 'BEGIN {
  printf "scan 1s page home { button \"maji\" button \"rub out\" ending \"a\" to \"\""
  for (c = 98; c <= 122; c++) printf " or \"%c\" to \"\"", c
  for (n = 0; n < 300; n++) print " button \"past\" ending \"verb" n "\" to \"went\""
  print "}"
}' > board
(ulimit -t 5; exec "$PROGRAM" plan board maji --budget 1000) > plan
[ "$("$PROGRAM" run board plan | sed -n 1p)" = maji ]
