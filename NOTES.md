# Notes

## Rules that must always hold
1. A seal's ranking and cards are the same on every tablet that holds it, and never change, whatever
   arrives later and whoever crashes.
2. Nothing is sealed while an edit in the cut is absent, or depends on one outside the cut, and the
   refusal says what's missing.
3. Entrants are ranked by their totals from exactly the edits in the cut.
4. Conflicting edits have the same winner everywhere, and the losing value can still be seen.
5. A score, a signature, a withdrawal or a seal that a tablet has confirmed is never lost or counted
   twice, and reaches every tablet once they're back in contact.
6. When `sync` says "in sync", every tablet that it doesn't name holds what the head judge's tablet
   holds, if hers is running.
7. Signing never changes a score, a total or a place.
8. A certified ranking has no blank and no conflict, and each score in it is the one that its
   judge's own tablet showed at their latest signature in the cut.
9. A confirmed `certify` names every score edit and withdrawal that its tablet holds and its cut
   leaves out, and nothing else.
10. Only the head judge's tablet withdraws an entrant. A withdrawal never changes the other entrants'
    scores, totals or order, and never makes a signed card unsigned.
11. No word of a script is ignored unless it's in a comment, and no step is lost to a line ending.

## Other rules

### Scores and seals
- Points are whole numbers of up to 64 bits, and may be negative. Use tenths for a scale like 8.5.
- A score can be changed, but not removed.
- A missing score adds nothing to a total, so an entrant with no scores beats a negative total.
- Sealing a name again is refused even at the same cut. A refusal leaves a new name free.
- A later seal's cut needn't include an earlier one's, and a cut may be empty.
- A refusal can't say what an absent edit depends on, so a second try may be refused for that.

### Scripts
- A whole script is read before any of it is played, so a mistake in it means no output.
- A name is one word with no `=`, and any kind of space ends a word.
- Names that differ only in how an accent is typed are one name. A name that's typed in several ways
  is printed as it was first typed.
- Beside an unusual line ending, another line ending counts as a space, and an invisible character
  such as U+200B doesn't.
- At either end of a line, a carriage return or a form feed is a space. The other unusual line endings
  are refused there as characters that can't be shown, unless they're in a comment.

### Crashes and the network
- An edit or a seal whose tablet crashes before confirming it counts if it was saved.
- On a tablet that's down, `score`, `sign`, `withdraw`, `seal`, `certify`, `show`, `cards` and `log`
  do nothing, and say so. `split` and `join` still move it.
- A refused `sign`, `withdraw`, `seal` or `certify` saves nothing, so a `crash … saving` waits for
  the next save.
- Restarting a running tablet crashes it first. Any crash or restart cancels a `crash … saving`.
- A message is lost if its tablets are out of contact when it's sent or when it's due.
