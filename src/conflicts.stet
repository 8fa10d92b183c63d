// Decides which of the edits to one score counts.
import ./edits { Entry, head }

// `losers` conflict with `winner`: nobody who changed this score had seen them.
pub data Score { winner: Entry, losers: List<Entry> }

// An edit stands until someone who has seen it edits the same score.
pub spec fn stands(change: Entry, rivals: [Entry]) -> Bool {
  every rival in rivals {
    not (change.author < rival.seen.size and rival.seen[change.author] > change.seen[change.author])
  }
}

// The lowest wins: the head judge's tablet, then the tablet of the judge whose score it is, and
// then the others in the order that they're listed.
pub fn precedence(change: Entry) -> Int {
  if change.author == head { -1 } else if change.author == change.judge { 0 } else { change.author }
}

// Among edits that stand, the head judge's never loses, and a judge's own entry loses only to the
// head judge's. Among the rest, the first listed wins.
pub proof fn authority_decides(a: Entry, b: Entry) {
  require a.judge == b.judge, a.author != b.author

  claim precedence(a) != precedence(b)
  claim if a.author == head { precedence(a) < precedence(b) }
  claim if a.author == a.judge and b.author != head { precedence(a) < precedence(b) }
  claim if a.author < b.author and b.author != b.judge { precedence(a) < precedence(b) }
}

fn standing(rivals: [Entry]) -> List<Entry> {
  claim every change in result { rivals.has(change) and stands(change, rivals) }
  claim every change in rivals {
    if stands(change, rivals) { result.has(change) }
  }

  // What replaces an edit is usually just after it, so a search from the end stops early.
  rivals.filter(change => rivals.find_last_where(rival => change.is_within(rival.seen)) is none)
}

// `rivals` are all the edits to one score.
pub fn resolve(rivals: [Entry]) -> Score? {
  // Every edit that stands is either the winner or shown as a loser.
  claim every change in rivals {
    if stands(change, rivals) {
      result is some(score) and (score.winner == change or score.losers.has(change))
    }
  }

  // A value that someone has corrected never comes back.
  claim if result is some(score) { rivals.has(score.winner) and stands(score.winner, rivals) }
  claim if result is some(score) {
    every loser in score.losers {
      rivals.has(loser) and stands(loser, rivals) and precedence(score.winner) <= precedence(loser)
    }
  }

  // There's a winner unless every edit was replaced, and it isn't counted among the losers too.
  claim (result is none) == every change in rivals { not stands(change, rivals) }
  claim if result is some(score) {
    is_permutation(score.losers + [score.winner], rivals.filter(change => stands(change, rivals)))
  }

  var losers = standing(rivals)
  best = try losers.find_min_by(change => precedence(change))
  winner = losers.remove(best)
  Score { winner, losers }
}
