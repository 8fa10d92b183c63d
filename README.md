# Judging tablets

Simulated judging tablets that sync offline score edits by version vector, and seal rankings at a
named cut that later edits can never change. They run over a network that loses, delays and repeats
messages, and they crash and restart from what they've saved.

    stet build                                   # writes tmp/main
    tmp/main play examples/final.txt             # follows a script
    tmp/main random --runs 100                   # plays made-up contests, and checks the rules
    tmp/main random --seed 7 --script | tmp/main play - --seed 7    # shows one of them in full

The same script and `--seed` always give the same output. The exit code is 1 if a random run breaks
a rule, and 2 if the arguments or the script can't be read. A refused seal is ordinary output.
These lines are from [examples/final.out](examples/final.out), where `bo#2` is bo's second edit:

    hana refuses to seal final: it lacks bo#1 to bo#2
    hana refuses to seal final: hana#3 depends on cy#1, outside the cut
    hana seals final at hana=3 bo=2 cy=1
    final on cy, sealed at hana=3 bo=2 cy=1
      place  entrant  total  hana  bo  cy
          1  Ada         16     9  *7   -
          1  Ben         16     7   9   -
          3  Cleo         8     -   -   8
      * bo's score for Ada: 7 (hana#3) wins over 6 (bo#1)

## Scripts

A script begins with `judges NAME...` and `entrants NAME...`. Each judge has a tablet of the same
name, and the first is the head judge. A word that starts with `#` begins a comment.

| Step | What it does |
|-|-|
| `score TABLET ENTRANT POINTS [for JUDGE]` | Sets the tablet's own judge's score, or another's |
| `seal TABLET NAME [TABLET=COUNT...]` | Seals that cut, where a tablet that's left out counts 0. With no counts, the cut is all that the tablet holds |
| `show TABLET [SEAL]` | Prints a sealed ranking, or the current standings |
| `log TABLET` | Lists the edits and seals that it holds |
| `network [loss=PERCENT] [repeat=PERCENT] [delay=TICKS]` | Sets how bad the network is. `delay` is the longest, and the defaults are 0, 0 and 1 |
| `split TABLET...` | Leaves these tablets in contact only with each other |
| `join TABLET...` | Returns them to the main group |
| `wait TICKS` | Lets time pass. Messages move only during `wait` and `sync` |
| `sync [TICKS]` | Waits until the running tablets that are in contact hold the same, for up to 10,000 ticks by default |
| `crash TABLET [saving RECORDS]` | Crashes it now, or in its next save once that many edits and seals are written |
| `restart TABLET` | Starts it again from what it saved |

## The rules

- **Conflicts.** An edit replaces the edits to the same score that its author had seen. If several
  are left, the head judge's tablet wins, then the tablet of the judge whose score it is, and then
  the first one listed. The losers are shown under the ranking until an edit replaces them, and
  every edit stays in `log`.
- **Ties** share a place, as in 1, 1, 3, and are shown in the order that the entrants were listed.
- **Syncing.** A tablet saves a new edit or seal, and then sends it to all the others. At each tick
  it also sends its vector to the next tablet in turn, which replies with what it lacks. A tablet
  takes an edit only after all that its author had seen.
- **Seals.** Only the head judge's tablet seals, and only once for each name. A seal travels as a
  name and a cut. Each tablet takes it once it has the cut's edits, and works out the ranking itself.

src/tablet.stet is the node, which is built on ledger, cuts, ranking and conflicts. The simulation
is in src/network.stet and src/venue.stet.

## What's proved

- The head judge's tablet seals exactly when the name is new, it holds every edit in the cut, and
  none of them depends on one outside it. No tablet holds a seal with anything missing.
- The list of what's missing covers every absent edit, and every edit outside the cut that a held
  one in it depends on. That it names no others, and its wording, are only tested.
- While a tablet runs, no message, score or seal changes a ranking that it holds as sealed.
- Two tablets that hold the same seal have the same ranking for it, provided that they never hold
  different edits under one author and number.
- A sealed ranking counts the edits in its cut and no others. It lists each entrant once, best
  first, with a total that's the sum of their winning scores, and ties share a place.
- A conflict's winner is an edit that nobody replaced, and is first in the order above. Every other
  edit that nobody replaced is kept as a loser.

## What's only tested

Whatever spans tablets or crashes is tested and not proved: that a restart brings back every
confirmed edit and seal, that tablets never hold different edits under one number or different seals
under one name, and that everything reaches everyone in the end. So are the order of tied entrants,
that a score with any edits has a winner, reading scripts, and all that's printed.

The tests compare runs that are full of faults with a slow model that doesn't use vectors, and
`random` audits each of its own runs. Each restart checks that its saved records can all be replayed.
