// A judge's card is their scores for the entrants who aren't withdrawn, whoever entered them. This
// says how a card stands in a given set of edits.
import ./conflicts
import ./edits {
  Counted, Edit, EntrantId, Entry, Signature, TabletId, Withdrawal, entries_in, withdrawn_in,
}
import ./ranking { edits_to }

// What stops a card from being signed. The entrants are in the order that they were listed.
pub data Flaws { blanks: List<EntrantId> = [], conflicts: List<EntrantId> = [] }

// `signature` is the judge's latest. If there is one, `uncovered` are the entries on the card that
// it hadn't seen, even those that lost or were replaced.
pub data Card { judge: TabletId, signature: Signature?, uncovered: List<Entry>, flaws: Flaws }

pub fn Flaws.is_empty(self) -> Bool { @blanks.is_empty() and @conflicts.is_empty() }

// A tablet never signs a flawed card, so only an uncovered entry can bring a flaw. Testing the
// flaws too means that certifying needn't trust another tablet for that.
pub fn Card.is_signed(self) -> Bool {
  @signature is not none and @uncovered.is_empty() and @flaws.is_empty()
}

pub fn flaws_of(
  judge: TabletId,
  entries: [Entry],
  entrant_count: Size,
  withdrawn: [EntrantId],
) -> Flaws {
  // They're just the scores that a ranking of these entries has as blank, or with a loser.
  claim every entrant in result.blanks + result.conflicts { entrant < entrant_count }
  claim every entrant in 0..entrant_count {
    score = conflicts.resolve(edits_to(entries, entrant, judge))
    competes = not withdrawn.has(entrant)
    result.blanks.has(entrant) == (competes and score is none)
      and result.conflicts.has(entrant)
        == (competes and score is some(entered) and entered.losers.size > 0)
  }

  own = entries.filter(entry => entry.judge == judge)
  var flaws = Flaws {}
  for entrant in 0..entrant_count {
    if withdrawn.has(entrant) { continue }
    proof either_filter_first(entries, entrant, judge)
    match conflicts.resolve(own.filter(entry => entry.entrant == entrant)) {
      none => flaws.blanks.push(entrant)
      some(score) => if not score.losers.is_empty() { flaws.conflicts.push(entrant) }
    }
  }

  flaws
}

proof fn either_filter_first(entries: [Entry], entrant: Int, judge: Int) {
  decreases entries.size
  claim edits_to(entries, entrant, judge)
    == entries.filter(entry => entry.judge == judge).filter(entry => entry.entrant == entrant)

  if entries.size > 0 {
    either_filter_first(entries[..entries.size - 1], entrant, judge)
  }
}

fn latest_signature(judge: TabletId, counted: [Edit]) -> Signature? {
  claim if result is some(latest) { is_latest(latest, counted) and latest.author == judge }
  claim (result is none) == every change in counted {
    not (change is :signature(signature) and signature.author == judge)
  }

  var latest: Signature? = none
  for change in counted {
    :signature(signature) = change else continue
    if signature.author != judge { continue }
    if latest is some(other) and other.seen[judge] > signature.seen[judge] { continue }
    latest = signature
  }

  latest
}

pub spec fn is_latest(signature: Signature, counted: [Edit]) -> Bool {
  counted.has(:signature(signature)) and every change in counted {
    if change is :signature(other) and other.author == signature.author {
      other.seen[other.author] <= signature.seen[signature.author]
    }
  }
}

// Each judge's card, in the order that they were listed.
pub fn cards_in(counted: [Edit], judge_count: Size, entrant_count: Size) -> List<Card> {
  claim result.size == judge_count
  claim every judge, card in result {
    card.judge == judge
      and card.signature == latest_signature(judge, counted)
      and card.flaws == flaws_of(judge, entries_in(counted), entrant_count, withdrawn_in(counted))
  }

  // Every edit to the card that its signature hadn't seen is uncovered, and no other.
  claim every card in result {
    every entry: Entry {
      card.uncovered.has(entry)
        == (counted.has(:entry(entry))
          and entry.judge == card.judge
          and not withdrawn_in(counted).has(entry.entrant)
          and card.signature is some(latest)
          and entry.seen[entry.author] >= (latest.seen.get(entry.author) else 0))
    }
  }

  var gathered = Counted {}
  gathered.add(counted)
  Counted { entries, withdrawn } = gathered
  List.filled_by(judge_count, judge => {
    signature = latest_signature(judge, counted)
    uncovered = entries.filter(
      entry => entry.judge == judge
        and signature is some(latest)
        and not entry.is_within(latest.seen)
        and not withdrawn.has(entry.entrant)
    )
    Card { judge, signature, uncovered, flaws: flaws_of(judge, entries, entrant_count, withdrawn) }
  })
}

// One more withdrawal leaves a signed card signed, among edits that each have their own number.
pub proof fn stays_signed(
  was: [Edit],
  now: [Edit],
  made: Withdrawal,
  judge_count: Size,
  entrant_count: Size,
  judge: TabletId,
) {
  require every change: Edit {
    now.has(change) == (was.has(change) or change == :withdrawal(made))
  }

  require entries_in(now) == entries_in(was)
  require every a in was {
    every b in was {
      if a.author() == b.author() and a.position() == b.position() { a == b }
    }
  }

  require judge < judge_count, cards_in(was, judge_count, entrant_count)[judge].is_signed()
  claim cards_in(now, judge_count, entrant_count)[judge].is_signed()
  claim cards_in(now, judge_count, entrant_count)[judge].signature
    == cards_in(was, judge_count, entrant_count)[judge].signature

  earlier = cards_in(was, judge_count, entrant_count)[judge]
  later = cards_in(now, judge_count, entrant_count)[judge]
  prove later.signature == earlier.signature
  prove every entrant in withdrawn_in(was) { withdrawn_in(now).has(entrant) }

  // So the card has no new uncovered edit, blank or conflict.
  prove every entry in later.uncovered { earlier.uncovered.has(entry) }
  prove every entrant in later.flaws.blanks { earlier.flaws.blanks.has(entrant) }
  prove every entrant in later.flaws.conflicts { earlier.flaws.conflicts.has(entrant) }
  prove later.flaws.blanks.first() is none and later.flaws.conflicts.first() is none
}
