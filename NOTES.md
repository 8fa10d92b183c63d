# Notes

## Open questions
None.

## Rules that must always hold
1. A sealed ranking never changes, whatever arrives later and whoever crashes.
2. A sealed ranking is the same on every tablet that holds it.
3. Nothing is sealed while an edit in the cut is absent, or depends on one outside the cut, and the
   refusal says what's missing.
4. Entrants are ranked by their totals from exactly the edits in the cut.
5. Conflicting edits have the same winner everywhere, and the losing value can still be seen.
6. A score, a signature, a withdrawal or a seal that a tablet has confirmed is never lost or counted
   twice, and reaches every tablet once they're back in contact.
7. No word of a script is ignored unless it's in a comment.
8. When `sync` says "in sync", every tablet that it doesn't name holds what the head judge's tablet
   holds, if hers is running.
9. A certified ranking has no blank and no conflict, and each score in it is the one that its
   judge's own tablet showed at their latest signature in the cut.
10. A seal's cards are the same on every tablet that holds it, and never change, whatever arrives
    later and whoever crashes.
11. Signing never changes a score, a total or a place.
12. Only the head judge's tablet withdraws an entrant.
13. A withdrawal never changes the other entrants' scores, totals or order.
14. A withdrawal never makes a signed card unsigned.
15. No step is lost to a line ending.
16. A confirmed `certify` names every score edit and withdrawal that its tablet holds and its cut
    leaves out, and nothing else.

## Other rules
- A score is one judge's points for one entrant, and any tablet may edit it.
- A missing score adds nothing to a total, so an entrant with no scores beats a negative total.
- A seal with no counts takes all that the head judge's tablet holds, since she may have to do
  without a lost tablet. Only her tablet seals.
- A tablet asks again without waiting for a reply.
- Points are whole numbers of up to 64 bits, and may be negative. Use tenths for a scale like 8.5.
- A score can be changed, but not removed.
- The judges and entrants are listed at the start. An entrant can be withdrawn, but not brought back.
- A withdrawal counts in a seal only if it's in that seal's cut (rules 1, 4 and 10). At a cut without
  it, `show`, `cards` and `certify` still count the entrant, even on a tablet that holds it.
- A name is one word with no `=`. Any kind of space ends a word. Names that differ only in invisible
  characters, or in how an accent is typed, are one name, printed as first typed. A black flag's tags
  are the exception, and another invisible character among them doesn't end their run.
- A change of case, or a look-alike letter, makes another name.
- A mark that changes the text's direction is refused before a `#`, although it's invisible.
- Beside an unusual line ending, another line ending counts as a space, and an invisible character
  such as U+200B doesn't.
- At either end of a line, a carriage return or a form feed is a space. The other unusual line endings
  are refused there as characters that can't be shown, unless they're in a comment.
- A whole script is read before any of it is played, so a mistake in it means no output.
- Sealing a name again is refused even at the same cut. A refusal leaves a new name free.
- A later seal's cut needn't include an earlier one's, and a cut may be empty.
- A refusal can't say what an absent edit depends on, so a second try may be refused for that.
- An edit or a seal whose tablet crashes before confirming it counts if it was saved.
- On a tablet that's down, `score`, `sign`, `withdraw`, `seal`, `certify`, `show`, `cards` and `log`
  do nothing, and say so. `split` and `join` still move it.
- A refused `sign`, `withdraw`, `seal` or `certify` saves nothing, so a `crash … saving` waits for
  the next save.
- Restarting a running tablet crashes it first. Any crash or restart cancels a `crash … saving`.
- A message is lost if its tablets are out of contact when it's sent or when it's due.
- Saved state is simulated too: nothing is written to the real disk, and a record is never torn.
