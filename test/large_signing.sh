#!/bin/sh
# Signs and certifies a large contest with the built program, and plays random ones with signing.
set -eu

# Ten judges each give 1,000 entrants five scores, while they're all out of contact.
awk 'BEGIN {
  for (j = 0; j < 10; j++) judges = judges " j" j
  for (e = 0; e < 1000; e++) entrants = entrants " e" e
  print "judges" judges; print "entrants" entrants
  for (j = 0; j < 10; j++) print "split j" j
  for (i = 0; i < 50000; i++) print "score j" (i % 10), "e" (int(i / 10) % 1000), i % 97
  for (j = 0; j < 10; j++) print "sign j" j
  print "join" judges; print "sync"
}' > contest

# Plays the contest and then 20 of this step, with its number for any &. Prints the seconds taken.
time_step() {
  start=$(date +%s)
  seq 20 | sed "s/.*/$1/" | cat contest - | "$PROGRAM" play - > out
  echo $(($(date +%s) - start))
}

show_seconds=$(time_step "show j0")

# The limit leaves room for the scripts that run beside this one.
check_step() {
  seconds=$(time_step "$1")
  echo "$1: $seconds s, and $show_seconds s for show"
  test "$seconds" -le $((3 * (show_seconds + 1)))
  test "$(grep -c "$2" out)" = 20
}

check_step "sign j0" "^j0#50.. signs j0's card, having seen .* j9=5001$"
check_step "cards j0" "^  j9 signed with j9#5001$"
check_step "certify j0 final&" "^j0 seals final"

"$PROGRAM" random --signing --runs 500 > out
test "$(grep -c ': ok,' out)" = 500

timeout 60 "$PROGRAM" random --signing --quick --steps 50000 > out
grep -q '^seed 1: ok,' out
