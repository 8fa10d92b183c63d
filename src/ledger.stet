// What one tablet holds. It only ever grows.
part proofs/ledger

import ./cards { Card, Flaws }
import ./conflicts { stands }
import ./cuts { included, is_sealable }
import ./edits {
  Counted, Edit, EntrantId, Entry, Signature, TabletId, Vector, Withdrawal, entries_in, head,
  withdrawn_in,
}
import ./journal { Record, can_follow, can_replay, is_held, logs_in, seals_in }
import ./ranking { Ranking }

// Each tablet's edits, in the order that it made them.
pub type Logs = List<List<Edit>>

// `position` is how many seals the head judge made before this one. A seal doesn't carry its
// ranking, since that follows from the cut.
pub data Seal { position: Size, name: Text, cut: Vector }

pub type Ledger {
  pub readonly entrant_count: Size,
  pub readonly logs: Logs,
  pub readonly seals: List<Seal> = [],
  // Each record that has been added, in order. It's only for proofs, and isn't stored.
  pub readonly added: ProofOnly<List<Record>> = proof_only([]),
}
  // It holds just what was added, and replaying that would rebuild it.
  claim @logs == logs_in(@added, @logs.size) and @seals == seals_in(@added)
  claim can_replay(@added, @logs.size, @entrant_count)
  claim every record: Record { @added.has(record) == is_held(record, @logs, @seals) }
  // No edit is held twice, or without the ones that its author made before it.
  claim every author, log in @logs {
    every position, change in log {
      change.author() == author
        and change.seen().size == @logs.size
        and change.position() == position
    }
  }
  // No seal is held with anything missing from its cut.
  claim every seal in @seals { is_sealable(@logs, seal.cut) }
  claim every position, seal in @seals { seal.position == position }
  // A name is sealed only once.
  claim every j in 0..@seals.size {
    every i in 0..j { @seals[i].name != @seals[j].name }
  }
  // No edit or seal is lost or altered.
  claim every method { (old @seals).is_prefix_of(@seals) }
  claim every method {
    extends(@logs, old @logs) and @entrant_count == old @entrant_count
  }

pub spec fn extends(later: [List<Edit>], earlier: [List<Edit>]) -> Bool {
  later.size == earlier.size and every author, log in earlier { log.is_prefix_of(later[author]) }
}

pub spec fn agree(a: [List<Edit>], b: [List<Edit>]) -> Bool {
  a.size == b.size and every author in 0..a.size {
    every position in 0..min(a[author].size, b[author].size) {
      a[author][position] == b[author][position]
    }
  }
}

// Whether the logs have every edit that `vector` stands for.
pub fn holds(logs: [List<Edit>], vector: [Size]) -> Bool {
  vector.size == logs.size and every author, count in vector { count <= logs[author].size }
}

pub fn Ledger.new(tablet_count: Size, entrant_count: Size) -> Ledger {
  Ledger { entrant_count, logs: List.filled(tablet_count, List<Edit>()) }
}

pub fn Ledger.vector(self) -> Vector {
  claim result.size == @logs.size and every author, log in @logs { result[author] == log.size }

  @logs.map(log => log.size)
}

// Returns false for a repeat, and for an edit that has come before one that its author had seen.
pub fn Ledger.add_edit(edit self, change: Edit) -> Bool {
  claim result
    == (holds(old @logs, change.seen())
      and change.position() == (old @logs)[change.author()].size
      and not (change is :entry(entry) and entry.entrant >= @entrant_count)
      and not (change is :withdrawal(withdrawal) and withdrawal.entrant >= @entrant_count))
  claim if result {
    @logs == (old @logs).with_item_at(change.author(), (old @logs)[change.author()] + [change])
  } else {
    self == old self
  }

  claim @added == if result { old @added + [:edited(change)] } else { old @added }

  if not holds(@logs, change.seen()) { return false }
  if change is :entry(entry) and entry.entrant >= @entrant_count { return false }
  if change is :withdrawal(withdrawal) and withdrawal.entrant >= @entrant_count { return false }
  if change.position() != @logs[change.author()].size { return false }
  @logs[change.author()].push(change)
  @added = proof_only(@added + [:edited(change)])
  true
}

// Returns false for a repeat, and for a seal that has come before an earlier seal or its own edits.
pub fn Ledger.add_seal(edit self, seal: Seal) -> Bool {
  claim result
    == (seal.position == old @seals.size
      and is_sealable(@logs, seal.cut)
      and every held in old @seals { held.name != seal.name })
  claim @seals == if result { old @seals + [seal] } else { old @seals }
  claim @logs == old @logs
  claim @added == if result { old @added + [:sealed(seal)] } else { old @added }

  if seal.position != @seals.size or @seal_named(seal.name) is not none { return false }
  if seal.cut.size != @logs.size or not cuts.gaps(@logs, seal.cut).is_empty() { return false }
  @seals.push(seal)
  @added = proof_only(@added + [:sealed(seal)])
  true
}

pub fn Ledger.seal_named(self, name: Str) -> read Seal? {
  @seals.first_where(seal => seal.name == name)
}

pub fn Ledger.withdrawal_of(self, entrant: EntrantId) -> Withdrawal? {
  claim if result is some(held) {
    held.entrant == entrant and @added.has(:edited(:withdrawal(held)))
  }

  claim if result is none {
    every record in @added {
      not (record is :edited(:withdrawal(held)) and held.entrant == entrant)
    }
  }

  for change in @logs[head] {
    if change is :withdrawal(withdrawal) and withdrawal.entrant == entrant { return withdrawal }
  }

  none
}

// This reads the logs in place and just once, since a second pass slows the audit by a tenth.
fn Ledger.counted_at(self, cut: [Size]) -> Counted {
  require cut.size == @logs.size
  claim result.entries == entries_in(included(@logs, cut))
  claim result.withdrawn == withdrawn_in(included(@logs, cut))

  var counted = Counted {}
  for author, log in @logs {
    invariant counted.entries == entries_in(included(@logs[..author], cut[..author]))

    // The prover could infer this one, but it explains the second lemma below.
    invariant counted.withdrawn == withdrawn_in(included(@logs[..author], cut[..author]))

    within = log.first_items(cut[author])
    counted.add(within)
    proof entries_in_both(included(@logs[..author], cut[..author]), within)
    proof withdrawn_in_both(included(@logs[..author], cut[..author]), within)
  }

  counted
}

pub fn Ledger.ranking_at(self, cut: [Size]) -> Ranking {
  require cut.size == @logs.size
  spec counted = included(@logs, cut)
  claim result
    == ranking.rank(entries_in(counted), @logs.size, @entrant_count, withdrawn_in(counted))

  // A score has a winner exactly when the cut has an edit to it.
  claim every row in result.rows {
    every judge, score in row.tally.scores {
      (score is none) == ranking.edits_to(entries_in(counted), row.tally.entrant, judge).is_empty()
    }
  }

  proof each_score_has_an_edit_that_stands(self, cut)
  Counted { entries, withdrawn } = @counted_at(cut)
  ranking.rank(entries, @logs.size, @entrant_count, withdrawn)
}

pub fn Ledger.sealed_ranking(self, name: Str) -> Ranking? {
  claim (result is none) == every seal in @seals { seal.name != name }
  claim every seal in @seals {
    if seal.name == name {
      counted = included(@logs, seal.cut)
      result == ranking.rank(entries_in(counted), @logs.size, @entrant_count, withdrawn_in(counted))
    }
  }

  seal = try @seal_named(name)
  @ranking_at(seal.cut)
}

// The flaws of one card, in all that the tablet holds.
pub fn Ledger.flaws_of(self, judge: TabletId) -> Flaws {
  Counted { entries, withdrawn } = @counted_at(@vector())
  cards.flaws_of(judge, entries, @entrant_count, withdrawn)
}

pub fn Ledger.cards_at(self, cut: [Size]) -> List<Card> {
  require cut.size == @logs.size
  claim result == cards.cards_in(included(@logs, cut), @logs.size, @entrant_count)

  cards.cards_in(cuts.edits_within(@logs, cut), @logs.size, @entrant_count)
}

// The edits that a tablet at `vector` lacks, in an order in which it can add them all.
pub fn Ledger.edits_beyond(self, vector: [Size]) -> List<Edit> {
  require vector.size == @logs.size
  claim every change: Edit {
    result.has(change) == (is_held(:edited(change), @logs, @seals) and not change.is_within(vector))
  }

  var lacked = List<Edit>()
  for author, log in @logs {
    if vector[author] < log.size { lacked.extend(log[vector[author]..]) }
  }

  // Whoever has seen an edit has also seen all that its author had, and so has a larger sum.
  lacked.sort_by_int(change => change.seen().sum())
  lacked
}

// The score edits and withdrawals that it holds outside the cut.
pub fn Ledger.left_out_of(self, cut: [Size]) -> List<Edit> {
  require cut.size == @logs.size
  claim every change: Edit {
    result.has(change)
      == (is_held(:edited(change), @logs, @seals)
        and not included(@logs, cut).has(change)
        and change is :entry(_) | :withdrawal(_))
  } by {
    cut_fixes_what_counts(self, cut, change)
  }

  @edits_beyond(cut)
    .filter(change => change is not :signature(_))
    .sorted_by(change => (change.author(), change.position()))
}

// The rest of this file is proofs that callers rely on. Their lemmas are in proofs/ledger.stet.

// What stops a judge from signing is just the blanks and conflicts in their column of the
// standings.
pub proof fn flaws_match_standings(held: Ledger, judge: TabletId) {
  require judge < held.logs.size
  claim every row in held.ranking_at(held.vector()).rows {
    flaws = held.flaws_of(judge)
    score = row.tally.scores[judge]
    flaws.blanks.has(row.tally.entrant) == (score is none)
      and flaws.conflicts.has(row.tally.entrant)
        == (score is some(entered) and entered.losers.size > 0)
  }
}

// A cut counts each held edit that it stands for, and no other.
pub proof fn cut_fixes_what_counts(held: Ledger, cut: [Size], change: Edit) {
  require cut.size == held.logs.size
  claim included(held.logs, cut).has(change)
    == (change.is_within(cut) and held.logs[change.author()].has(change))
}

// `signer` is the ledger that the judge's latest signature in the cut was made from.
pub proof fn signed_card_is_as_signed(held: Ledger, cut: [Size], judge: TabletId, signer: Ledger) {
  require is_sealable(held.logs, cut), judge < held.logs.size
  require agree(held.logs, signer.logs), held.entrant_count == signer.entrant_count
  require held.cards_at(cut)[judge].is_signed()
  require held.cards_at(cut)[judge].signature is some(latest) and latest.seen == signer.vector()
  claim is_as_signed(held.ranking_at(cut), signer.ranking_at(signer.vector()), judge)

  signature = held.cards_at(cut)[judge].signature else return
  prove included(held.logs, cut).has(:signature(signature))
  same_edits_included(held.logs, signer.logs, signature.seen)
  prove every entrant in 0..held.entrant_count {
    if not withdrawn_in(included(held.logs, cut)).has(entrant) {
      ranking.edits_to(entries_in(included(held.logs, cut)), entrant, judge)
        == ranking.edits_to(entries_in(included(signer.logs, signature.seen)), entrant, judge)
    }
  } by {
    if not withdrawn_in(included(held.logs, cut)).has(entrant) {
      signature_covers_score(held, cut, judge, signature.seen, entrant)
    }
  }

  // The cut has each withdrawal that the signer had seen, so it ranks nobody they weren't shown.
  stays_withdrawn(held, signature.seen, cut)
  signed_card_has_no_flaw(held, cut, judge)
  prove included(signer.logs, signer.vector()) == included(held.logs, signature.seen)
  prove every entrant in 0..held.entrant_count {
    if withdrawn_in(included(signer.logs, signer.vector())).has(entrant) {
      withdrawn_in(included(held.logs, cut)).has(entrant)
    }
  }

  prove every row in held.ranking_at(cut).rows {
    row.tally.entrant < held.entrant_count
      and not withdrawn_in(included(held.logs, cut)).has(row.tally.entrant)
  }

  prove every row in held.ranking_at(cut).rows {
    signer.ranking_at(signer.vector()).rows.any(was => was.tally.entrant == row.tally.entrant)
  }
}

// The judge's column of `certified` has no blank and no conflict, and is the same as in `shown`.
pub spec fn is_as_signed(certified: Ranking, shown: Ranking, judge: TabletId) -> Bool {
  every row in certified.rows {
    row.tally.scores.get(judge) is some(some(score))
      and score.losers.is_empty()
      and shown.rows.any(was => was.tally.entrant == row.tally.entrant)
      and every was in shown.rows {
        if was.tally.entrant == row.tally.entrant {
          was.tally.scores.get(judge) == row.tally.scores.get(judge)
        }
      }
  }
}

// The last `require` is what `Tablet.sign` and `add_edit` are claimed to do with a signature.
pub proof fn signature_changes_no_ranking(
  earlier: Ledger,
  later: Ledger,
  made: Signature,
  cut: [Size],
) {
  require cut.size == earlier.logs.size, made.author < earlier.logs.size
  require later.entrant_count == earlier.entrant_count
  require later.logs
    == earlier.logs.with_item_at(made.author, earlier.logs[made.author] + [:signature(made)])
  claim later.ranking_at(later.vector()) == earlier.ranking_at(earlier.vector())
  claim later.ranking_at(cut) == earlier.ranking_at(cut)

  same_entries_included(earlier.logs, later.logs, cut, cut)
  same_entries_included(earlier.logs, later.logs, earlier.vector(), later.vector())
  same_withdrawn_included(earlier.logs, later.logs, cut, cut)
  same_withdrawn_included(earlier.logs, later.logs, earlier.vector(), later.vector())
}

// This is what `Tablet.withdraw` and `add_edit` are claimed to do with a withdrawal.
spec fn has_taken(later: Ledger, earlier: Ledger, made: Withdrawal) -> Bool {
  head < earlier.logs.size
    and later.entrant_count == earlier.entrant_count
    and later.logs == earlier.logs.with_item_at(head, earlier.logs[head] + [:withdrawal(made)])
}

pub proof fn withdrawal_changes_nobody_else(earlier: Ledger, later: Ledger, made: Withdrawal) {
  require has_taken(later, earlier, made)
  claim ranking.drops_only(
    later.ranking_at(later.vector()),
    earlier.ranking_at(earlier.vector()),
    made.entrant,
  )

  withdrawal_is_all_that_is_new(earlier, later, made)
  Counted { entries, withdrawn } = earlier.counted_at(earlier.vector())
  ranking.one_more_withdrawn(
    entries,
    earlier.logs.size,
    earlier.entrant_count,
    withdrawn,
    later.counted_at(later.vector()).withdrawn,
    made.entrant,
  )
}

// A signed card stays signed, with the same signature.
pub proof fn withdrawal_unsigns_no_card(
  earlier: Ledger,
  later: Ledger,
  made: Withdrawal,
  judge: TabletId,
) {
  require has_taken(later, earlier, made), judge < earlier.logs.size
  require earlier.cards_at(earlier.vector())[judge].is_signed()
  claim later.cards_at(later.vector())[judge].is_signed()
  claim later.cards_at(later.vector())[judge].signature
    == earlier.cards_at(earlier.vector())[judge].signature

  withdrawal_is_all_that_is_new(earlier, later, made)
  was = cuts.edits_within(earlier.logs, earlier.vector())
  now = cuts.edits_within(later.logs, later.vector())
  prove every change in was { is_held(:edited(change), earlier.logs, earlier.seals) } by {
    cut_fixes_what_counts(earlier, earlier.vector(), change)
  }

  cards.stays_signed(was, now, made, earlier.logs.size, earlier.entrant_count, judge)
}

// With the claims on a Tablet, this says that a restart gives the same ledger back.
pub proof fn same_records_same_ledger(a: Ledger, b: Ledger) {
  require a.added == b.added, a.logs.size == b.logs.size
  claim a.logs == b.logs and a.seals == b.seals
}

// The `require` lines are what every method of a Ledger is claimed to keep.
pub proof fn sealed_ranking_never_changes(earlier: Ledger, later: Ledger, name: Str) {
  require extends(later.logs, earlier.logs), earlier.seals.is_prefix_of(later.seals)
  require later.entrant_count == earlier.entrant_count
  claim if earlier.sealed_ranking(name) is some(sealed) { later.sealed_ranking(name) == sealed }

  if earlier.seal_named(name) is some(seal) {
    same_edits_included(earlier.logs, later.logs, seal.cut)
  }
}

// Two tablets may each hold edits that the other lacks. It's enough that they never hold different
// edits under the same author and position.
pub proof fn same_seal_same_ranking(a: Ledger, b: Ledger, seal: Seal) {
  require a.seals.has(seal), b.seals.has(seal)
  require agree(a.logs, b.logs), a.entrant_count == b.entrant_count
  claim a.sealed_ranking(seal.name) is some(sealed) and b.sealed_ranking(seal.name) == sealed

  same_edits_included(a.logs, b.logs, seal.cut)
}
