// A judge's card is their scores for all the entrants, whoever entered them. This says how a card
// stands in a given set of edits.
import ./conflicts
import ./edits { Edit, EntrantId, Entry, TabletId, entries_in }
import ./ranking { edits_to }

// What stops a card from being signed. The entrants are in the order that they were listed.
pub data Flaws { blanks: List<EntrantId> = [], conflicts: List<EntrantId> = [] }

pub fn Flaws.is_empty(self) -> Bool { @blanks.is_empty() and @conflicts.is_empty() }

pub fn flaws_of(judge: TabletId, entries: [Entry], entrant_count: Size) -> Flaws {
  // They're just the scores that a ranking of these entries has as blank, or with a loser.
  claim every entrant in result.blanks + result.conflicts { entrant < entrant_count }
  claim every entrant in 0..entrant_count {
    score = conflicts.resolve(edits_to(entries, entrant, judge))
    result.blanks.has(entrant) == (score is none)
      and result.conflicts.has(entrant) == (score is some(entered) and entered.losers.size > 0)
  }

  own = entries.filter(entry => entry.judge == judge)
  var flaws = Flaws {}
  for entrant in 0..entrant_count {
    match conflicts.resolve(own.filter(entry => entry.entrant == entrant)) {
      none => flaws.blanks.push(entrant)
      some(score) => if not score.losers.is_empty() { flaws.conflicts.push(entrant) }
    }
  }

  flaws
}
