#!/bin/sh
# Checks that a large contest is about as quick, with the same output, however its names are typed.
set -eu

composed=$(printf 'Jos\303\251-Garc\303\255a-')
separate=$(printf 'Jose\314\201-Garci\314\201a-')
invisible=$(printf 'Jos\303\251\342\200\213-Garc\303\255a-')

# Ten judges score 10,000 entrants, whose names are listed as $1 and then typed as $2.
scores() {
  awk -v listed="$1" -v typed="$2" 'BEGIN {
    printf "judges"; for (j = 0; j < 10; j++) printf " j%d", j
    printf "\nentrants"; for (e = 0; e < 10000; e++) printf " %s%d", listed, e
    print ""
    for (i = 0; i < 100000; i++) print "score j" (i % 10), typed int(i / 10), i % 97
    print "sync"; print "seal j0 final"; print "show j0 final"
  }'
}

# The other places where a listed name is looked up, with 2,000 judges and as many entrants.
other_steps() {
  awk -v listed="$1" -v typed="$2" 'BEGIN {
    for (n = 0; n < 2000; n++) {
      names = names " " listed n; again = again " " typed n; cut = cut " " typed n "=0"
    }
    print "judges" names; print "entrants" names
    for (i = 0; i < 20; i++) {
      print "split" again; print "join" again; print "seal", typed 1, "final" cut
      for (n = 1; n < 2000; n++) print "withdraw", typed n, typed n
    }
  }'
}

# Plays the script into this file, and prints the seconds taken.
time_play() {
  start=$(date +%s)
  "$PROGRAM" play script > "$1"
  echo $(($(date +%s) - start))
}

# The limit leaves room for the scripts that run beside this one.
check() {
  "$1" "$2" "$2" > script
  alike_seconds=$(time_play alike)
  "$1" "$2" "$3" > script
  seconds=$(time_play mixed)
  echo "$1: $seconds s, and $alike_seconds s when typed alike"
  test "$seconds" -le $((3 * (alike_seconds + 1)))
  cmp alike mixed
}

for steps in other_steps scores; do
  check $steps "$separate" "$composed"
  check $steps "$composed" "$separate"
  check $steps "$composed" "$invisible"
done
