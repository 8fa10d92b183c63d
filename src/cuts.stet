// A cut is a vector that fixes which edits count. This says which those are, and what's missing.
import ./edits { Edit, TabletId }

// The edits of `author` at the positions from `start` up to, but not including, `end`.
pub data Span { author: TabletId, start: Size, end: Size }

pub type Gap =
  | absent(Span)                    // These are in the cut, but aren't held.
  | outside(dependent: Edit, Span)  // An edit in the cut depends on these, which aren't in it.

// Every edit in the cut is held, and none of them depends on an edit outside it.
pub spec fn is_sealable(logs: [List<Edit>], cut: [Size]) -> Bool {
  cut.size == logs.size
    and (every author in 0..cut.size { cut[author] <= logs[author].size })
    and every change in included(logs, cut) {
      every other in 0..cut.size { count_seen(change, other) <= cut[other] }
    }
}

pub spec fn count_seen(change: Edit, author: Int) -> Int { change.seen.get(author) else 0 }

// The held edits that are in the cut. Their order doesn't depend on when they arrived.
pub spec fn included(logs: [List<Edit>], cut: [Size]) -> [Edit] {
  decreases logs.size

  if logs.size == 0 or cut.size == 0 { return [] }
  log = logs[logs.size - 1]
  included(logs[..logs.size - 1], cut[..cut.size - 1]) + log[..min(cut[cut.size - 1], log.size)]
}

pub fn edits_within(logs: [List<Edit>], cut: [Size]) -> List<Edit> {
  require cut.size == logs.size
  claim result == included(logs, cut)

  var within = List<Edit>()
  for author, log in logs { within.extend(log.first_items(cut[author])) }

  within
}

// All that stops the cut from being sealed. What an absent edit depends on isn't known yet.
pub fn gaps(logs: [List<Edit>], cut: [Size]) -> List<Gap> {
  require cut.size == logs.size
  claim result.is_empty() == is_sealable(logs, cut)

  // Every absent edit is named, and so is every edit outside the cut that's depended on.
  claim every author in 0..cut.size {
    if logs[author].size < cut[author] {
      result.has(:absent(Span { author, start: logs[author].size, end: cut[author] }))
    }
  }

  claim every author in 0..cut.size {
    every change in included(logs, cut) {
      if count_seen(change, author) > cut[author] {
        any gap in result {
          gap is :outside(_, span)
            and span.author == author
            and span.start == cut[author]
            and span.end >= count_seen(change, author)
        }
      }
    }
  }

  within = edits_within(logs, cut)
  var found = List<Gap>()
  for author, count in cut {
    if logs[author].size < count {
      found.push(:absent(Span { author, start: logs[author].size, end: count }))
    }

    if within.max_by(change => change.seen[author]) is some(dependent)
        and dependent.seen[author] > count {
      found.push(:outside(dependent, Span { author, start: count, end: dependent.seen[author] }))
    }
  }

  found
}
