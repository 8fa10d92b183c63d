// Ranks entrants by their total scores in a given set of edits.
import ./conflicts { Score }
import ./edits { Entry, EntrantId }

// `scores` has an item for each judge, which is none if that score hasn't been entered.
pub data Tally { entrant: EntrantId, scores: List<Score?>, total: i128 }

pub data Row { place: Int, tally: Tally }

// The `withdrawn` have no rows, and are in the order that they were listed.
pub data Ranking { rows: List<Row>, withdrawn: List<EntrantId> }

pub spec fn edits_to(counted: [Entry], entrant: Int, judge: Int) -> [Entry] {
  counted.filter(change => change.entrant == entrant).filter(change => change.judge == judge)
}

fn points_of(score: Score?) -> i128 {
  if score is some(entered) { entered.winner.points } else { 0 }
}

fn tally_for(entrant: EntrantId, counted: [Entry], judge_count: Size) -> Tally {
  claim result.entrant == entrant and result.scores.size == judge_count
  claim every judge, score in result.scores {
    score == conflicts.resolve(edits_to(counted, entrant, judge))
  }

  claim result.total
    == result.scores.sum(score => if score is some(entered) { entered.winner.points } else { 0 })

  own = counted.filter(change => change.entrant == entrant)
  scores = List.filled_by(
    judge_count,
    judge => conflicts.resolve(own.filter(change => change.judge == judge)),
  )
  Tally { entrant, total: scores.sum(score => points_of(score)), scores }
}

spec fn is_ahead(a: Tally, b: Tally) -> Bool {
  a.total > b.total or (a.total == b.total and a.entrant < b.entrant)
}

spec fn is_best_first(tallies: [Tally]) -> Bool {
  every j in 0..tallies.size {
    every i in 0..j { is_ahead(tallies[i], tallies[j]) }
  }
}

fn sorted_tallies(counted: [Entry], judge_count: Size, entrant_count: Size) -> List<Tally> {
  claim is_best_first(result)
  claim every entrant in 0..entrant_count { result.any(tally => tally.entrant == entrant) }
  claim every tally in result {
    tally.entrant < entrant_count and tally == tally_for(tally.entrant, counted, judge_count)
  }

  var tallies = List.filled_by(entrant_count, entrant => tally_for(entrant, counted, judge_count))
  tallies.sort_with((a, b) => a.total > b.total)
  tallies
}

spec fn without(tallies: [Tally], withdrawn: [EntrantId]) -> [Tally] {
  tallies.filter(tally => not withdrawn.has(tally.entrant))
}

fn with_places(tallies: [Tally]) -> List<Row> {
  proved require is_best_first(tallies)
  claim result.size == tallies.size and every i, row in result { row.tally == tallies[i] }
  claim every row in result {
    row.place == 1 + result.count(other => other.tally.total > row.tally.total)
  }

  tallies.map(tally => Row {
    place: 1 + tallies.partition_point(other => other.total > tally.total),
    tally,
  })
}

// Entrants who tie share a place, as in 1, 1, 3, and stay in the order that they were listed.
pub fn rank(
  counted: [Entry],
  judge_count: Size,
  entrant_count: Size,
  withdrawn: [EntrantId],
) -> Ranking {
  // Each entrant has a row or else is withdrawn. Nobody is left out, or listed twice.
  claim every entrant: EntrantId {
    result.withdrawn.has(entrant) == (entrant < entrant_count and withdrawn.has(entrant))
  }

  claim every j in 0..result.rows.size {
    every i in 0..j { result.rows[i].tally.entrant != result.rows[j].tally.entrant }
  }

  claim every entrant in 0..entrant_count {
    result.rows.any(row => row.tally.entrant == entrant) == not withdrawn.has(entrant)
  }

  claim every row in result.rows { row.tally.entrant < entrant_count }

  // Each score is decided by the edits to that score, and by no others.
  claim every row in result.rows {
    row.tally.scores.size == judge_count and every judge, score in row.tally.scores {
      score == conflicts.resolve(edits_to(counted, row.tally.entrant, judge))
    }
  }

  // A total is the sum of the winning scores beside it.
  claim every row in result.rows {
    row.tally.total == row.tally.scores.sum(score => if score is some(entered) {
      entered.winner.points
    } else {
      0
    })
  }

  // An entrant's place is one more than the number who scored higher, and the best come first.
  claim every row in result.rows {
    row.place == 1 + result.rows.count(other => other.tally.total > row.tally.total)
  }

  claim every i in 1..result.rows.size {
    result.rows[i - 1].tally.total >= result.rows[i].tally.total
  }

  // Entrants who tie are in the order that they were listed.
  claim every j in 0..result.rows.size {
    every i in 0..j {
      if result.rows[i].tally.total == result.rows[j].tally.total {
        result.rows[i].tally.entrant < result.rows[j].tally.entrant
      }
    }
  }

  // Who is withdrawn makes no difference to the others' tallies, or to their order.
  claim tallies_of(result)
    == without(sorted_tallies(counted, judge_count, entrant_count), withdrawn)

  var tallies = sorted_tallies(counted, judge_count, entrant_count)
  tallies.retain(tally => not withdrawn.has(tally.entrant))
  entrants = List.filled_by(entrant_count, entrant => EntrantId(entrant))
  Ranking {
    rows: with_places(tallies),
    withdrawn: entrants.filter(entrant => withdrawn.has(entrant)),
  }
}

spec fn tallies_of(ranked: Ranking) -> [Tally] { ranked.rows.map(row => row.tally) }

// `later` has no row for `entrant`, and has the others' scores, totals and order as they were.
pub spec fn drops_only(later: Ranking, earlier: Ranking, entrant: EntrantId) -> Bool {
  tallies_of(later) == tallies_of(earlier).filter(tally => tally.entrant != entrant)
}

pub proof fn one_more_withdrawn(
  counted: [Entry],
  judge_count: Size,
  entrant_count: Size,
  earlier: [EntrantId],
  later: [EntrantId],
  entrant: EntrantId,
) {
  require every other: EntrantId { later.has(other) == (earlier.has(other) or other == entrant) }
  claim drops_only(
    rank(counted, judge_count, entrant_count, later),
    rank(counted, judge_count, entrant_count, earlier),
    entrant,
  )

  without_one_more(sorted_tallies(counted, judge_count, entrant_count), earlier, later, entrant)
}

proof fn without_one_more(
  tallies: [Tally],
  earlier: [EntrantId],
  later: [EntrantId],
  entrant: EntrantId,
) {
  require every other: EntrantId { later.has(other) == (earlier.has(other) or other == entrant) }
  decreases tallies.size
  claim without(tallies, later)
    == without(tallies, earlier).filter(tally => tally.entrant != entrant)

  if tallies.size > 0 {
    without_one_more(tallies[..tallies.size - 1], earlier, later, entrant)
  }
}
