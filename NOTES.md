# Notes

## Open questions
- **What is "one score"?** The spec doesn't say. Here it's one judge's points for one entrant. Each
  judge has one tablet, and any tablet may enter or correct any judge's score, which is how edits
  come to conflict.
- **Should an entrant whom some judge hasn't scored be ranked?** Here they are, and the missing
  score adds nothing. It doesn't stop a seal.
- **Who seals if the head judge's tablet is lost for good?** Nobody. A second sealer who was out of
  contact could give one name two rankings.

## Rules that must always hold
1. A sealed ranking never changes, whatever arrives later and whoever crashes.
2. A sealed ranking is the same on every tablet that holds it.
3. Nothing is sealed while an edit in the cut is absent, or depends on one outside the cut, and the
   refusal says what's missing.
4. Entrants are ranked by their totals from exactly the edits in the cut.
5. Conflicting edits have the same winner everywhere, and the losing value can still be seen.
6. A score or a seal that a tablet has confirmed is never lost or counted twice, and reaches every
   tablet once they're back in contact.
