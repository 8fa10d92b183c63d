// A cut is a vector that fixes which edits count. This says which those are, and what's missing.
import ./edits { Edit, TabletId }

// The edits of `author` at the positions from `start` up to, but not including, `end`.
pub data Span { author: TabletId, start: Size, end: Size }

pub type Gap =
  | absent(Span)                    // These are in the cut, but aren't held.
  | outside(dependent: Edit, Span)  // An edit in the cut depends on these, which aren't in it.

// Every edit in the cut is held, and none of them depends on an edit outside it.
pub spec fn is_sealable(logs: [List<Edit>], cut: [Size]) -> Bool {
  cut.size == logs.size
    and (every author in 0..cut.size { cut[author] <= logs[author].size })
    and every change in included(logs, cut) {
      every other in 0..cut.size { count_seen(change, other) <= cut[other] }
    }
}

pub spec fn count_seen(change: Edit, author: Int) -> Int { change.seen().get(author) else 0 }

// The held edits that are in the cut. Their order doesn't depend on when they arrived.
pub spec fn included(logs: [List<Edit>], cut: [Size]) -> [Edit] {
  decreases logs.size

  if logs.size == 0 or cut.size == 0 { return [] }
  log = logs[logs.size - 1]
  included(logs[..logs.size - 1], cut[..cut.size - 1]) + log[..min(cut[cut.size - 1], log.size)]
}

pub fn edits_within(logs: [List<Edit>], cut: [Size]) -> List<Edit> {
  require cut.size == logs.size
  claim result == included(logs, cut)

  var within = List<Edit>()
  for author, log in logs { within.extend(log.first_items(cut[author])) }

  within
}

// Every absent edit is named, and so is every edit outside the cut that's depended on.
pub spec fn names_all_missing(named: [Gap], logs: [List<Edit>], cut: [Size]) -> Bool {
  cut.size == logs.size and every author in 0..cut.size {
    (if logs[author].size < cut[author] {
      any gap in named {
        gap is :absent(span) and spans(span, author, logs[author].size, cut[author])
      }
    })
      and every change in included(logs, cut) {
        if count_seen(change, author) > cut[author] {
          any gap in named {
            gap is :outside(_, span)
              and spans(span, author, cut[author], count_seen(change, author))
          }
        }
      }
  }
}

spec fn spans(span: Span, author: Int, start: Int, end: Int) -> Bool {
  span.author == author and span.start == start and span.end >= end
}

// The gap names at least one edit, and what it says is true of each one that it names.
pub spec fn is_real(gap: Gap, logs: [List<Edit>], cut: [Size]) -> Bool {
  cut.size == logs.size and match gap {
    :absent(span) =>
      span.author < cut.size and logs[span.author].size <= span.start < span.end <= cut[span.author]
    :outside(dependent, span) => span.author < cut.size
      and included(logs, cut).has(dependent)
      and cut[span.author] <= span.start < span.end <= count_seen(dependent, span.author)
  }
}

// All that stops the cut from being sealed. What an absent edit depends on isn't known yet.
pub fn gaps(logs: [List<Edit>], cut: [Size]) -> List<Gap> {
  require cut.size == logs.size
  claim result.is_empty() == is_sealable(logs, cut)
  claim names_all_missing(result, logs, cut)
  claim every gap in result { is_real(gap, logs, cut) }

  within = edits_within(logs, cut)
  var found = List<Gap>()
  for author, count in cut {
    // The proof is found without this, but only by a long search.
    invariant found.is_empty() == every done in 0..author {
      cut[done] <= logs[done].size
        and every change in within { count_seen(change, done) <= cut[done] }
    }

    if logs[author].size < count {
      found.push(:absent(Span { author, start: logs[author].size, end: count }))
    }

    if within.max_by(change => change.seen()[author]) is some(dependent)
        and dependent.seen()[author] > count {
      found.push(:outside(dependent, Span { author, start: count, end: dependent.seen()[author] }))
    }
  }

  found
}
