#!/bin/sh
# Withdraws half of a large contest's entrants with the built program, and then the rest.
set -eu

# Ten judges score 500 of 1,000 entrants and sign. Then they give the withdrawn 45,000 scores.
awk 'BEGIN {
  for (j = 0; j < 10; j++) judges = judges " j" j
  for (e = 0; e < 1000; e++) entrants = entrants " e" e
  print "judges" judges; print "entrants" entrants
  for (i = 0; i < 5000; i++) print "score j" (i % 10), "e" int(i / 10), i % 97
  print "sync"; print "seal j0 heat"; print "show j0 heat"
  for (e = 999; e >= 500; e--) print "withdraw j0 e" e
  print "sync"
  for (j = 0; j < 10; j++) print "sign j" j
  for (j = 0; j < 10; j++) print "split j" j
  for (i = 0; i < 45000; i++) print "score j" (i % 10), "e" (500 + int(i / 10) % 500), i % 97
  print "join" judges; print "sync"; print "certify j0 final"
  for (e = 0; e < 500; e++) print "withdraw j0 e" e
  print "sync"; print "restart j9"; print "show j9 heat"; print "show j9 final"; print "show j9"
}' > contest
timeout 60 "$PROGRAM" play contest > out

# Prints the lines under this heading, without their padding.
under() {
  awk -v heading="^$1," '!/^  / { inside = ($0 ~ heading); next } inside { $1 = $1; print }' out
}

withdrawn_from() { echo "withdrawn: $(seq -s ', ' -f 'e%g' "$1" 999)"; }

under "heat on j0" > heat
test "$(wc -l < heat)" = 1001
under "heat on j9" | cmp - heat

{ head -n 501 heat; withdrawn_from 500; } > final
under "final on j9" | cmp - final

{ head -n 1 heat; withdrawn_from 0; } > standings
under "standings on j9" | cmp - standings
