# Reviews

## 2027-01-06, at fce6cb9

One small bug, in reading scripts. None was found in the tablets' rules.

### Bug: a lone carriage return silently loses the step after it

    printf 'judges hana\nentrants Ada Ben\nscore hana Ada 5\n# late slip\rscore hana Ben 9\nseal hana final\nshow hana final\n' |
      tmp/main play -

- **Right answer:** Ben wins with 9, as he does with `\n` for the `\r`, or else the script is refused
  with exit code 2. Many editors show his score on a line of its own, outside the comment, and rule 7
  says that no such word is ignored.
- **What it did:** it sealed `final` with Ada first and no score for Ben, gave no warning, and exited
  with 0. U+0085, U+2028 and U+2029 after a comment do the same.
- It happens without a comment too: `judges hana\nentrants Ada Ben\rsync\nshow hana\n` plays no
  `sync`, and ranks a third entrant named `sync`.

It takes mixed line endings, so it should be rare. A script with CR LF throughout is read correctly,
and one with CR throughout is refused.

### For the owner to decide

The first two follow NOTES.md, but give a final result with no warning. Both begin with:

    judges hana bo
    entrants Ada Ben
    score hana Ada 9
    score hana Ben 1
    score bo Ada 9
    score bo Ben 1
    sign hana
    sign bo
    sync

1. **A withdrawn entrant can be certified as the winner.** After `withdraw hana Ada`,
   `certify hana final hana=3 bo=3` succeeds, and `show hana final` has Ada first and no `withdrawn:`
   line. The ticket says that `certify` passes over her "once a tablet holds the withdrawal", while
   SPEC.md says that the cut fixes what counts. Should a new seal warn, or be refused, if its cut
   leaves out a withdrawal that the tablet holds?
2. **A corrected score can be certified at its old value.** After `score bo Ben 90`,
   `certify hana final` succeeds without it, as README.md's limit says. But once `sync` has brought
   the correction, `certify hana final hana=3 bo=3` succeeds too, with Ada first. Should it say that
   the tablet holds later edits?

The owner has already accepted these, and they're as described:

- A seal with no counts silently leaves out a score that hasn't arrived, even from a tablet in contact.
- `final` can be sealed again under a look-alike name: with a Cyrillic `а`, the ligature `ﬁ`, or a
  character that may show as nothing, U+2800 or U+FFF9, at its end.
- A slow network takes much memory: 4.7 GB for ten judges and 50,000 scores at
  `loss=20 repeat=10 delay=500`.

README.md doesn't say that a very large panel takes as much on the default network: 5,000 scores
take 1 GB with 100 judges, and 5,200 take 4.8 GB and 10 s with 200.

### What was tried

- 3,000 generated scripts of 200 steps, with every kind of step and fault, against a separate model.
  Given the edits that a tablet's `log` listed, every ranking, card, refusal and confirmation matched,
  among them 3,008 certified results and 3,663 withdrawals. Nothing was lost, and everything arrived.
- The cases in examples.jsonl and ticket.jsonl, for their output and exit codes.
- Names that are keywords, numbers, punctuation, wide or differently accented; invisible characters
  and direction marks; odd numbers; the largest points, counts, delays and seeds; everyone withdrawn.
- A script cut short at every byte, given twice, reached through a link, and its own output as input.
  `random --script` piped into `play` ends with as many edits and seals as `random` reports.
- 100,000 scores for 10,000 entrants (7 s), 50,000 edits for one entrant (1 s), 1,000 seals (6 s),
  1,000 random runs (3 s) and `random --quick --steps 100000` (17 s). `random` with 2^63 - 1 judges
  runs out of memory, which isn't counted as a bug.

### What README.md called proved

Each of these slips, made in a scratch copy, left all 207 claims proved. The tests caught each one.

- `Card.is_signed` doesn't ask for a signature, so `certify` accepts a card that nobody signed.
- `Ledger.flaws_of` ignores withdrawals, so a withdrawn entrant's blank stops `sign`.
- `Network.connects` denies contact between tablets that were split off together.

Also, "each reply brings a tablet closer" is proved only for a reply to the tablet's current vector.
A late or repeated reply may bring nothing. The next commit corrects README.md on all four.

## 2027-01-06, a second review, at 882253e

One small bug, in speed. None was found in the tablets' rules. The code hasn't changed since the
review above, so its bug is still open.

### Bug: a large contest takes a minute or two if its accents are typed two ways

    python3 -c 'import unicodedata as u
    J = [f"j{i}" for i in range(10)]
    E = [f"Jos\xe9-Garc\xeda-{i}" for i in range(10000)]
    print("judges", *J)
    print("entrants", *(u.normalize("NFD", e) for e in E))
    for e in E:
      for j in J: print("score", j, e, 5)
    print("sync\nseal j0 final\nshow j0 final")' | tmp/main play - > /dev/null

- **Right answer:** it takes about 4 s, as it does with `NFC` for the `NFD`. NOTES.md makes those the
  same names, and a list of entrants may well come from another program than the scores.
- **What it did:** it took 66 s. With names like `Nguyễn-Thị-Phương-1`, on a busy machine, it took
  127 s against 4 s, for the same ranking.

It takes a very large field with many accented names, so it should be rare. With 50,000 scores,
5,000 such entrants take 17 s against 1.4 s, and 1,000 take 4 s against 0.8 s.

### For the owner to decide

1. **A right-to-left name can put a row's numbers under the wrong headings.** With
   `judges hana bo` and `entrants דנה Ben`, give דנה a 9 and a 7, and Ben a 5 and a 6, and then `sync`
   and `show hana`. The bytes are right, but a viewer that follows Unicode's rules of direction
   reverses the rest of her row, so that her total of 16 reads as 9. This is FriBidi's left-to-right
   layout, with `XXX` for her name. It wasn't tried in a real terminal.

       place  entrant  total  hana  bo
           1  7   9     16         XXX
           2  Ben         11     5   6

   Should the table keep such a name from moving its neighbors?
2. **Some names that look different are one name.** The flag emoji of England and Scotland differ
   only in characters that count as invisible. Listing both as entrants is refused as "listed twice".
   If only England is listed, a `score` or a `withdraw` for Scotland goes to England. In this bash
   script, the second seal is refused, and `show` gives England's heat, under England's name:

       eng=$'\U1F3F4\UE0067\UE0062\UE0065\UE006E\UE0067\UE007F'
       sco=$'\U1F3F4\UE0067\UE0062\UE0073\UE0063\UE0074\UE007F'
       printf '%s\n' 'judges hana' 'entrants Ada Ben' 'score hana Ada 1' "seal hana heat$eng" \
         'score hana Ben 9' "seal hana heat$sco" "show hana heat$sco" | tmp/main play -

   Should such characters count where they change what's seen?
3. **Sealing or showing after each entrant is slow in a large contest.** Ten judges, 1,000 entrants
   and 50,000 scores take 0.3 s with a `sync` after each entrant. They take 37 s with a `seal` after
   each `sync`, or 36 s with a `show`. Should that be quicker, or be among README.md's limits?

### What was tried

- The tickets' promises that old behavior stays, against builds from before withdrawing (486bcfb)
  and, without `--signing`, before signing (d55c3d0). 1,500 random runs and 150 replayed scripts
  matched byte for byte, with 1 to 25 judges, 1 to 30 entrants and 0 to 900 steps.
- In those runs, `--quick` printed the same lines, and no audit failed. Each signing script certified
  `final`. Adding a refused `withdraw` and `certify` after each step changed nothing else.
- Lopsided contests: 50,000 edits to one score from ten tablets (6 s), and 10,000 scores that are all
  in conflict. No `sign`, `cards` or `certify` that was timed took longer than `show`.
- A tablet that crashed in 450 saves while catching up, and ended with all 50,000 edits.
  `wait 10000000` with ten judges (13 s).
- A full disk or a closed output (a message, and exit code 101). A closed input, a folder, UTF-16 and
  a missing file whose name isn't UTF-8 (exit code 2). Repeated and malformed options, and negative
  seeds.
- A score in flight when its tablet crashes, a conflict between equal points, a second `network`
  line, and `crash … saving 3` before a save of one record, which crashes after saving it.
