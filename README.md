# Judging tablets

This program simulates the tablets on which a competition's judges enter their scores. The tablets
often lose contact, their messages are lost, delayed and repeated, and they crash and restart. The
program shows how the head judge can still declare a result that's the same on every tablet, and that
no later edit can change. Saving is simulated too, so nothing is written to the real disk.

## A first contest

You say what happens in a script. This one is [examples/first.txt](examples/first.txt):

    judges hana bo      # The first is the head judge.
    entrants Ada Ben
    score hana Ada 8
    score hana Ben 7
    score bo Ada 9
    score bo Ben 6
    sign hana           # Each judge signs their own scores.
    sign bo
    sync                # The tablets swap what they hold.
    certify hana final
    show hana final

Build the program with `stet build`, which writes tmp/main. Then play the script:

    tmp/main play examples/first.txt

It prints:

    hana#1 sets hana's score for Ada to 8, having seen hana=0 bo=0
    hana#2 sets hana's score for Ben to 7, having seen hana=1 bo=0
    bo#1 sets bo's score for Ada to 9, having seen hana=0 bo=0
    bo#2 sets bo's score for Ben to 6, having seen hana=0 bo=1
    hana#3 signs hana's card, having seen hana=2 bo=0
    bo#3 signs bo's card, having seen hana=0 bo=2
    in sync at tick 3
    hana seals final at hana=3 bo=3
    final on hana, sealed at hana=3 bo=3
      place  entrant  total  hana  bo
          1  Ada         17     8   9
          2  Ben         13     7   6

## Tablets, vectors and cuts

- A **tablet** is one judge's device, and has that judge's name. It keeps its own copy of the scores,
  so it works while it's out of contact. A score is one judge's points for one entrant, and any tablet
  may enter or change it.
- An **edit** is a score, a signature or a withdrawal that's entered on a tablet. Each tablet numbers
  its own edits, so `bo#2` is the second that was made on bo's.
- A **version vector**, such as `hana=3 bo=2`, has a count for each tablet. This one stands for hana's
  first three edits and bo's first two. Each edit carries the vector of the edits that its tablet had
  seen, and it *depends* on those.
- A **cut** is a vector that's chosen to fix exactly which edits count in a result.
- To **seal** is to give a cut a name for good, such as `final`. To **certify** is to seal, but only if
  every judge has signed their scores in the cut.

[examples/final.txt](examples/final.txt) is a rougher contest, with lost contact, a crash, two refused
seals and a conflict. It prints [examples/final.out](examples/final.out), which has these lines:

    hana refuses to seal final: it lacks bo#1 to bo#2
    hana refuses to seal final: hana#3 depends on cy#1, outside the cut
    hana seals final at hana=3 bo=2 cy=1
    final on cy, sealed at hana=3 bo=2 cy=1
      place  entrant  total  hana  bo  cy
          1  Ada         16     9  *7   -
          1  Ben         16     7   9   -
          3  Cleo         8     -   -   8
      * bo's score for Ada: 7 (hana#3) wins over 6 (bo#1)

## Scripts

A script begins with `judges NAME...` and `entrants NAME...`. Each judge has a tablet of the same
name, and the first is the head judge. To read a script from standard input, use `play -`.

The same script and `--seed` always give the same output. The exit code is 2 if the arguments or the
script can't be read. A refused seal, signature or withdrawal is ordinary output.

A comment is a line whose first word starts with `#`, or the rest of a line from a word that is `#`
alone. Any other word that starts with `#`, such as `#12`, is a mistake, and nothing is played.
Invisible characters make no difference to this. A `#` inside a word, as in `round#2`, is part of it.
A mark that changes the text's direction is refused anywhere before a comment's `#`.

A line ends at a line feed. It's a mistake, even in a comment, if a line has something other than
spaces on both sides of a carriage return, vertical tab, form feed, U+0085, U+2028 or U+2029.

| Step | What it does |
|-|-|
| `score TABLET ENTRANT POINTS [for JUDGE]` | Sets the tablet's own judge's score, or another's |
| `sign TABLET` | Signs its own judge's card, as that tablet holds it |
| `withdraw TABLET ENTRANT` | Takes the entrant out of the contest, for good |
| `seal TABLET NAME [TABLET=COUNT...]` | Seals that cut, where a tablet that's left out counts 0. With no counts, the cut is all that the tablet holds |
| `certify TABLET NAME [TABLET=COUNT...]` | Does what `seal` does, but only if every card is signed in the cut. Then names the score edits and withdrawals that the cut leaves out |
| `show TABLET [SEAL]` | Prints a sealed ranking, or the current standings |
| `cards TABLET [SEAL]` | Says how each judge's card stands in a seal's cut, or in all that the tablet holds |
| `log TABLET` | Lists the edits and seals that it holds |
| `network [loss=PERCENT] [repeat=PERCENT] [delay=TICKS]` | Sets how bad the network is. `delay` is the longest, and the defaults are 0, 0 and 1 |
| `split TABLET...` | Leaves these tablets in contact only with each other |
| `join TABLET...` | Returns them to the main group |
| `wait TICKS` | Lets time pass. Messages move only during `wait` and `sync` |
| `sync [TICKS]` | Waits until the running tablets that are in contact hold the same, for up to 10,000 ticks by default. Then names those that it left out |
| `crash TABLET [saving RECORDS]` | Crashes it now, or in its next save once that many edits and seals are written |
| `restart TABLET` | Starts it again from what it saved |

Whether or not it got in sync, `sync` ends with a line for each tablet that's down, or else out of
contact with the head judge's, in the order that the judges were listed. A seal with no counts may
lack their scores. Contact goes by `split` and `join` alone, even if the head judge's tablet is down.

    in sync at tick 0
      bo is out of contact with hana
      di is down

## The rules

- **Conflicts.** An edit replaces the edits to the same score that its author had seen. If several
  are left, the head judge's tablet wins, then the tablet of the judge whose score it is, and then
  the first one listed. The losers are shown under the ranking until an edit replaces them, and
  every edit stays in `log`.
- **Ties** share a place, as in 1, 1, 3, and are shown in the order that the entrants were listed.
- **Syncing.** A tablet saves a new edit or seal, and then sends it to all the others. At each tick
  it also sends its vector to the next tablet in turn, which replies with what it lacks. A tablet
  takes an edit only after all that its author had seen.
- **Seals.** Only the head judge's tablet seals, and only once for each name. A seal travels as a
  name and a cut. Each tablet takes it once it has the cut's edits and the earlier seals, and works
  out the ranking itself.
- **Signing.** A judge's card is their scores for all the entrants, whoever entered them. It can't
  be signed with a blank or a conflict. A signature is an edit that sets no score and replaces
  nothing, and it's numbered, saved and synced like any other. A signed card can still be edited.
- **Certifying.** A card is signed in a cut if its judge's latest signature there had seen every
  edit to it there, even one that lost, was replaced or gave the same points. `certify` makes an
  ordinary seal, but refuses unless every card is signed. Plain `seal` needs no signatures.

For example:

    hana refuses to seal final: not every card is signed
      bo must sign again: bo#3 doesn't cover hana#5, bo#4; conflict over Ada
      cy has not signed; no score for Ada, Ben

The cut alone decides what counts. But once `certify` has confirmed its seal, it names each score edit
and withdrawal that its tablet holds outside the cut, by tablet as listed and then by number. That
includes an edit that was replaced, gave the same points or is for a withdrawn entrant.

    hana seals final at hana=3 bo=3
      left out: hana#4 withdraws Ada, having seen hana=3 bo=5
      left out: bo#4 sets bo's score for Ben to 90, having seen hana=3 bo=3

**Withdrawing.** Only the head judge's tablet withdraws an entrant, and only once. A withdrawal is an
edit too, so it counts in a tablet's standings once it has arrived, and in a seal only if it's in
that seal's cut. At a cut without it, `show`, `cards` and `certify` still count the entrant, even on a
tablet that holds it. Where it counts, `show` places the others among themselves and ends with a line
like `withdrawn: Ben, Cleo`. The entrant's scores are then on no card, so none is a blank or a
conflict, or makes a judge sign again. They can still be entered, and they all stay in `log`.

**Right-to-left names.** In the lines that `show` prints under its first, a name that has a
right-to-left character (Unicode's direction classes R, AL and AN) has an invisible left-to-right
mark (U+200E) on each side, so that the numbers stay under their headings. Scripts refuse direction
marks, so **don't copy such a name from a ranking into a script.** Other lines have no marks, so a
name or a cut can be copied from those.

## Random contests

`random` makes up contests that are full of faults, and audits the tablets as it plays them. It exits
with 1 if the audit finds an edit or a seal that differs, is lost or never arrives.

    tmp/main random --runs 100                   # plays 100 contests
    tmp/main random --signing                    # adds signing and certifying
    tmp/main random --quick --steps 100000       # plays a long one, with a lighter audit
    tmp/main random --seed 7 --script | tmp/main play - --seed 7    # shows one of them in full

Each step of `random` picks a tablet. After the step, if that tablet is running, the audit compares
all that it holds, however much that is, with what any tablet has shown before. A run ends by
joining, restarting and syncing all the tablets, and auditing each of them in full.

That makes long runs slow. `random --quick` plays the same contests, prints the same lines and ends
with the same full audit. But once a tablet holds over 300 records, it checks what's new or lost at
each look, and rereads the old records less often: every tenth look for 3,000. **So `--quick` can
miss a change to an old edit or a sealed ranking that's undone before the next full reading,** even
if it's a restart that undoes it. A change that lasts may be reported some steps late.

With `random --signing`, once a round is sealed the judges finish and sign their cards, and the head
judge tries to certify, amid the same faults. After the closing sync she tries once more, every judge
finishes and signs, and she certifies `final`. Those last steps are beyond `--steps`, and come before
the closing audit. Signatures are audited like other edits. `random` never withdraws an entrant.

## Limits

- **`certify` can't know of a correction that hasn't arrived.** If a signed score has been changed on
  a tablet that the head judge's hasn't heard from since, she can certify the old one, for good.
  Likewise, a seal with no counts silently leaves out a score that's still on its way.
- A change of case, or a look-alike letter from another alphabet, makes another name. So `final`,
  `Final` and `final` with a Cyrillic `а` can each be sealed.
- Tag characters (U+E0020 to U+E007F) are part of a name only in a run that follows a black flag
  (U+1F3F4), with at most other invisible characters between. So the flags of England and Scotland are
  two names. Tags anywhere else, and all other invisible characters, make no difference, even where
  they change how a name is drawn.
- The direction classes are those of Unicode 15.0. A later letter or symbol in a block that's kept for
  right-to-left scripts counts as right-to-left, so a few symbols may get marks that they don't need.
- A tablet asks again without waiting for a reply, so a very slow network carries many copies of a
  backlog, which takes much memory. Syncing 50,000 edits among ten tablets takes 0.2 GB at
  `delay=5`, and 3.7 GB at `delay=500`.
- A very large panel takes much memory, even on the default network. With 100 judges, 5,000 scores
  take about 1 GB, and with 200 judges, 5,200 take nearly 5 GB.
- Sealing or showing often is slow in a large contest. With ten judges and 50,000 scores, a `seal` or
  a `show` after each of 1,000 entrants takes about 35 s in all.

## What's proved, and what's only tested

The proofs hold for any number of tablets, after any steps, whichever messages are lost, delayed or
repeated. They have four limits:

- They assume that a saved record is never torn or lost, and that a message is never forged or
  altered. The simulation keeps those promises, and a real disk or network would have to.
- They're about calls that return, so they don't rule out running out of memory or a panic, except
  that reading back what was saved never panics. Unproved indexes and sums are checked at run time,
  and so is a tablet's being able to add its own new record.
- They end at the values that are put into words. All that's printed is only tested, down to each gap,
  conflict, losing value, direction mark and space, and that a seal is printed the same everywhere.
- They compare names byte for byte. How accents, invisible characters and flags count is only tested.

The numbers below are the rules in NOTES.md. Each entry is proved, up to any "Only tested".

- **1. A seal never changes.** A tablet keeps a seal through any crash, even partway through a save.
  One name has the same cut, ranking and cards on every tablet at all times, and `show` and `cards`
  use those. No two tablets ever hold different edits under one number.
- **2. Sealing.** The head judge's tablet seals exactly when the name is new, it holds the cut's
  edits, and none depends on one outside the cut. No tablet holds a seal with anything missing. A
  refusal changes nothing and gives a true reason. What it calls missing is just the absent edits,
  and those outside the cut that a held one in it depends on.
- **3. Ranking.** A ranking counts just its cut's edits, and names just the entrants that they
  withdraw. Each other entrant is listed once, best first, with the sum of their winning scores.
  Ties share a place, in the listed order. *Only tested:* The withdrawn are in that order too.
- **4. Conflicts.** A score has a winner exactly when the cut has an edit to it. The conflict rule
  picks it from the edits that weren't replaced, and each of the others is kept once as a loser.
  Tablets that hold a cut's edits agree on this, even if it isn't sealed.
- **5. Nothing is lost.** An edit or a seal is saved before it's confirmed or sent. A running tablet
  holds just what it has saved, each once, even after a restart. It asks the others in turn, and
  they reply with all that they hold and it lacked. If it has gained nothing since it asked, it
  takes something from the reply, though a late or repeated one may bring nothing. *Only tested:*
  The simulation delivers those messages, one reply is enough, and so everything reaches everyone in
  the end.
- **6. In sync.** When `sync` ends in sync and the head judge's tablet is running, each running
  tablet in contact with hers holds just what hers does. *Only tested:* `split` and `join` decide
  contact, `sync` names all the other tablets, and tablets get in sync even while hers is down or
  cut off.
- **7. Signing.** Making or receiving a signature changes no standings or ranking. A tablet never
  signs while its judge has a blank or a conflict in its standings. The refusal changes nothing, and
  names each such entrant and nobody else in the standings. *Only tested:* Nothing else, such as a
  withdrawn entrant's blank, stops a judge from signing.
- **8. Certifying.** A card has its judge's latest signature in the cut, just the edits to the card
  there that it hadn't seen, and the ranking's blanks and conflicts. It has no withdrawn entrant's
  scores. A tablet certifies exactly when it would seal and every card counts as signed. A refusal
  for signatures comes only where `seal` would go ahead, gives just the cards that don't count, and
  changes nothing. If a judge has a signature in the cut, their certified scores have no blank or
  conflict, and are those that their tablet showed at the latest one. *Only tested:* The right cards
  count as signed, so `certify` refuses if a judge has never signed, and never for blanks or
  conflicts alone. A card's edits, blanks and conflicts are in order.
- **9. What's left out.** A confirmed `certify` puts into words just the score edits and withdrawals
  that its tablet holds outside the cut. *Only tested:* They're in order, each comes once, and
  they're printed for `certify` and not for `seal`.
- **10. Withdrawing.** A tablet withdraws an entrant exactly when it's the head judge's and hasn't
  done so already. A refusal gives the first of those that fails, and changes nothing. No tablet
  holds a withdrawal that hers hasn't saved. Making or receiving one drops that entrant's row from
  the standings, and leaves the others' scores, totals and order. A card that counted as signed in
  all that the tablet holds still does, with the same signature. *Only tested:* The right cards
  count as signed.
- **11. Scripts.** *Only tested:* No word or step is lost. Scripts and options are read correctly,
  each step goes to the right tablet, and `certify` asks it to certify and not just to seal.
- **Random contests.** The exit code is 1 exactly when a run reports a broken rule. Only a quick run
  uses the lighter audit, and no run passes unless every tablet passes the full audit at the end.
  *Only tested:* `--quick` is read correctly and plays the same contests, and `--signing` has
  results both certified and refused. The audit gets a tablet's own records after each step, and
  notices each kind of planted breach in however old a record. It compares tablets with each other
  and with their past, so it can't see a ranking that's wrong in the same way everywhere.

How often the network loses, delays and repeats is only tested, and so is speed: `sign`, `cards` and
`certify` take not much longer than `show` with ten judges, 1,000 entrants and 50,000 edits, and
10,000 entrants are about as quick however their names are typed. The tests also compare runs that
are full of faults with a slow model that doesn't use vectors.

## Finding your way in the code

- src/tablet.stet has the rules that each tablet follows. It's built on ledger, journal, edits, cuts,
  cards, ranking and conflicts.
- src/network.stet and src/venue.stet are the simulation, and src/agreement.stet has the proofs that
  span tablets and crashes.
- src/script.stet reads a script, with the help of lexer and names. src/play.stet carries out its
  steps, and src/report.stet words what they print.
- src/stress.stet makes up the random contests, and src/audit.stet watches them.
- A module's tests are beside it. Those that span modules are named for their subject, such as
  src/sealing.tests, and the scripts in test/ run the built program on large contests.

To check a change, run `stet prove --thorough` and then `stet test --thorough --scripts`.
