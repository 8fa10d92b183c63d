#!/bin/sh
# Runs the built program on a large contest, and on many random ones.
set -eu

# Ten tablets each take 5,000 scores for 1,000 entrants while they're all out of contact.
awk 'BEGIN {
  for (j = 0; j < 10; j++) judges = judges " j" j
  for (e = 0; e < 1000; e++) entrants = entrants " e" e
  print "judges" judges; print "entrants" entrants; print "network loss=30 repeat=20 delay=5"
  for (j = 0; j < 10; j++) print "split j" j
  for (i = 0; i < 50000; i++) print "score j" (i % 10), "e" (int(i / 10) % 1000), i % 97, "for j" (i % 7)
  print "join" judges; print "sync"; print "seal j0 final"; print "show j0 final"
  print "score j0 e0 1000"; print "sync"; print "restart j9"; print "show j9 final"
}' > contest
"$PROGRAM" play contest > out

test "$(grep -c '^in sync' out)" = 2
for tablet in j0 j9; do
  awk -v heading="^final on $tablet," '!/^  / { inside = ($0 ~ heading); next } inside' out > $tablet
done
test "$(grep -vc wins j0)" = 1001
cmp j0 j9

"$PROGRAM" random --runs 500 > out
test "$(grep -c ': ok,' out)" = 500
