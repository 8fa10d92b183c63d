// Helpers for tests that make edits by hand.

// Sets its author's own score for the first entrant, unless `judge` or `entrant` says otherwise.
pub fn entry(
  author: TabletId,
  seen: Vector,
  points: Int = 1,
  judge: TabletId? = none,
  entrant: EntrantId = 0,
) -> Entry {
  Entry { author, seen, judge: judge else author, entrant, points }
}

// The same, as a log holds it.
pub fn score_edit(
  author: TabletId,
  seen: Vector,
  points: Int = 1,
  judge: TabletId? = none,
  entrant: EntrantId = 0,
) -> Edit {
  :entry(entry(author, seen, points, judge, entrant))
}
