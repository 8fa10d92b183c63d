#!/bin/sh
# Checks that a long run of random --quick takes seconds.
set -eu

timeout 60 "$PROGRAM" random --quick --steps 100000 > out
grep -q '^seed 1: ok,' out

# Whatever a run's shape, it takes at most 15 times as long as playing its steps with no audit.
check_shape() {
  start=$(date +%s)
  timeout 60 "$PROGRAM" random --quick --judges "$1" --entrants "$2" --steps "$3" --script > script
  audited=$(date +%s)
  "$PROGRAM" play script > out
  played=$(date +%s)
  echo "$1 judges, $2 entrants, $3 steps: $((audited - start)) s, and $((played - audited)) s to play"
  test $((audited - start)) -le $((15 * (played - audited + 1)))
}

check_shape 1 1 50000
check_shape 4 200 30000
check_shape 20 5 30000
