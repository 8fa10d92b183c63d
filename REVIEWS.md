# Reviews

## 2027-01-06, at fce6cb9

One small bug, in reading scripts. None was found in the tablets' rules.

### Bug: a lone carriage return silently loses the step after it

    printf 'judges hana\nentrants Ada Ben\nscore hana Ada 5\n# late slip\rscore hana Ben 9\nseal hana final\nshow hana final\n' |
      tmp/main play -

- **Right answer:** Ben wins with 9, as he does with `\n` for the `\r`, or else the script is refused
  with exit code 2. Many editors show his score on a line of its own, outside the comment, and rule 7
  says that no such word is ignored.
- **What it did:** it sealed `final` with Ada first and no score for Ben, gave no warning, and exited
  with 0. U+0085, U+2028 and U+2029 after a comment do the same.
- It happens without a comment too: `judges hana\nentrants Ada Ben\rsync\nshow hana\n` plays no
  `sync`, and ranks a third entrant named `sync`.

It takes mixed line endings, so it should be rare. A script with CR LF throughout is read correctly,
and one with CR throughout is refused.

### For the owner to decide

The first two follow NOTES.md, but give a final result with no warning. Both begin with:

    judges hana bo
    entrants Ada Ben
    score hana Ada 9
    score hana Ben 1
    score bo Ada 9
    score bo Ben 1
    sign hana
    sign bo
    sync

1. **A withdrawn entrant can be certified as the winner.** After `withdraw hana Ada`,
   `certify hana final hana=3 bo=3` succeeds, and `show hana final` has Ada first and no `withdrawn:`
   line. The ticket says that `certify` passes over her "once a tablet holds the withdrawal", while
   SPEC.md says that the cut fixes what counts. Should a new seal warn, or be refused, if its cut
   leaves out a withdrawal that the tablet holds?
2. **A corrected score can be certified at its old value.** After `score bo Ben 90`,
   `certify hana final` succeeds without it, as README.md's limit says. But once `sync` has brought
   the correction, `certify hana final hana=3 bo=3` succeeds too, with Ada first. Should it say that
   the tablet holds later edits?

The owner has already accepted these, and they're as described:

- A seal with no counts silently leaves out a score that hasn't arrived, even from a tablet in contact.
- `final` can be sealed again under a look-alike name: with a Cyrillic `а`, the ligature `ﬁ`, or a
  character that may show as nothing, U+2800 or U+FFF9, at its end.
- A slow network takes much memory: 4.7 GB for ten judges and 50,000 scores at
  `loss=20 repeat=10 delay=500`.

README.md doesn't say that a very large panel takes as much on the default network: 5,000 scores
take 1 GB with 100 judges, and 5,200 take 4.8 GB and 10 s with 200.

### What was tried

- 3,000 generated scripts of 200 steps, with every kind of step and fault, against a separate model.
  Given the edits that a tablet's `log` listed, every ranking, card, refusal and confirmation matched,
  among them 3,008 certified results and 3,663 withdrawals. Nothing was lost, and everything arrived.
- The cases in examples.jsonl and ticket.jsonl, for their output and exit codes.
- Names that are keywords, numbers, punctuation, wide or differently accented; invisible characters
  and direction marks; odd numbers; the largest points, counts, delays and seeds; everyone withdrawn.
- A script cut short at every byte, given twice, reached through a link, and its own output as input.
  `random --script` piped into `play` ends with as many edits and seals as `random` reports.
- 100,000 scores for 10,000 entrants (7 s), 50,000 edits for one entrant (1 s), 1,000 seals (6 s),
  1,000 random runs (3 s) and `random --quick --steps 100000` (17 s). `random` with 2^63 - 1 judges
  runs out of memory, which isn't counted as a bug.

### What README.md called proved

Each of these slips, made in a scratch copy, left all 207 claims proved. The tests caught each one.

- `Card.is_signed` doesn't ask for a signature, so `certify` accepts a card that nobody signed.
- `Ledger.flaws_of` ignores withdrawals, so a withdrawn entrant's blank stops `sign`.
- `Network.connects` denies contact between tablets that were split off together.

Also, "each reply brings a tablet closer" is proved only for a reply to the tablet's current vector.
A late or repeated reply may bring nothing. The next commit corrects README.md on all four.
