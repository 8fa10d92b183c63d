// The rules that span tablets and crashes. They follow from the claims on a Venue, so they hold
// after any steps, on any network. `earlier` and `later` may be the same moment.
import ./cuts { is_sealable }
import ./edits { Edit, TabletId, Withdrawal, head }
import ./journal { Record, can_follow, can_replay, is_held, logs_in, seals_in }
import ./ledger { Ledger, Seal, agree, holds }
import ./tablet { is_beyond }
import ./venue { Venue, comes_after }

spec fn runs_on(held: Ledger, at: Venue, id: TabletId) -> Bool {
  id < at.devices.size and at.devices[id].tablet is some(running) and running.ledger == held
}

// Each method of a Venue is claimed to keep `comes_after`, so any series of them does.
pub proof fn steps_add_up(first: Venue, second: Venue, third: Venue) {
  require comes_after(second, first), comes_after(third, second)
  claim comes_after(first, first) and comes_after(third, first)
}

// Whenever a tablet is running, it holds all that it has ever saved.
pub proof fn saved_record_is_never_lost(
  earlier: Venue,
  later: Venue,
  id: TabletId,
  held: Ledger,
  record: Record,
) {
  require comes_after(later, earlier), runs_on(held, later, id)
  require earlier.devices[id].journal.has(record)
  claim is_held(record, held.logs, held.seals)
}

// A ranking that a tablet has held as sealed is the same there ever after, however often it
// crashes.
pub proof fn sealed_ranking_survives_crashes(
  earlier: Venue,
  later: Venue,
  id: TabletId,
  a: Ledger,
  b: Ledger,
  name: Str,
) {
  require comes_after(later, earlier), runs_on(a, earlier, id), runs_on(b, later, id)
  claim if a.sealed_ranking(name) is some(sealed) { b.sealed_ranking(name) == sealed }

  if a.seal_named(name) is some(seal) {
    saved_record_is_never_lost(earlier, later, id, b, :sealed(seal))
    one_ranking_for_each_name(earlier, later, id, id, a, b, name)
  }
}

// Any two tablets that hold a seal of this name, at any two times, have the same cut and ranking.
pub proof fn one_ranking_for_each_name(
  earlier: Venue,
  later: Venue,
  one: TabletId,
  other: TabletId,
  a: Ledger,
  b: Ledger,
  name: Str,
) {
  require comes_after(later, earlier), runs_on(a, earlier, one), runs_on(b, later, other)
  claim if a.seal_named(name) is some(first) and b.seal_named(name) is some(second) {
    first == second and a.sealed_ranking(name) == b.sealed_ranking(name)
  }

  if a.seal_named(name) is some(first) and b.seal_named(name) is some(second) {
    maker_holds(earlier, later, one, a, :sealed(first))
    maker_holds(later, later, other, b, :sealed(second))
    journal.name_is_sealed_once(
      later.devices[0].journal,
      first,
      second,
      later.devices.size,
      later.entrant_count,
    )
    edits_agree(earlier, later, one, other, a, b)
    ledger.same_seal_same_ranking(a, b, first)
  }
}

// Any two tablets that hold a seal of this name, at any two times, have the same cards for it.
pub proof fn one_set_of_cards_for_each_name(
  earlier: Venue,
  later: Venue,
  one: TabletId,
  other: TabletId,
  a: Ledger,
  b: Ledger,
  name: Str,
) {
  require comes_after(later, earlier), runs_on(a, earlier, one), runs_on(b, later, other)
  claim if a.seal_named(name) is some(first) and b.seal_named(name) is some(second) {
    a.cards_at(first.cut) == b.cards_at(second.cut)
  }

  one_ranking_for_each_name(earlier, later, one, other, a, b, name)
  edits_agree(earlier, later, one, other, a, b)
}

// `held` can certify the cut, and `signer` is what the judge's own tablet held as it made their
// latest signature in it. Their certified scores are those it showed, with no blank or conflict.
pub proof fn certified_scores_are_as_signed(
  earlier: Venue,
  later: Venue,
  judge: TabletId,
  signer: Ledger,
  held: Ledger,
  cut: [Size],
) {
  require comes_after(later, earlier), runs_on(signer, earlier, judge), runs_on(held, later, head)
  require is_sealable(held.logs, cut), every card in held.cards_at(cut) { card.is_signed() }
  require held.cards_at(cut)[judge].signature is some(latest) and latest.seen == signer.vector()
  claim ledger.is_as_signed(held.ranking_at(cut), signer.ranking_at(signer.vector()), judge)

  edits_agree(earlier, later, judge, head, signer, held)
  ledger.signed_card_is_as_signed(held, cut, judge, signer)
}

// No tablet ever holds a withdrawal that the head judge's hasn't already saved.
pub proof fn only_head_withdraws(at: Venue, id: TabletId, held: Ledger, made: Withdrawal) {
  require runs_on(held, at, id), held.added.has(:edited(:withdrawal(made)))
  claim at.devices[head].journal.has(:edited(:withdrawal(made)))
}

// Any two tablets that hold a cut's edits have the same winners, losers and places at that cut.
pub proof fn one_ranking_for_each_cut(
  earlier: Venue,
  later: Venue,
  one: TabletId,
  other: TabletId,
  a: Ledger,
  b: Ledger,
  cut: [Size],
) {
  require comes_after(later, earlier), runs_on(a, earlier, one), runs_on(b, later, other)
  require holds(a.logs, cut), holds(b.logs, cut)
  claim a.ranking_at(cut) == b.ranking_at(cut)

  edits_agree(earlier, later, one, other, a, b)
}

// No two tablets ever hold different edits under one author and number.
pub proof fn edits_agree(
  earlier: Venue,
  later: Venue,
  one: TabletId,
  other: TabletId,
  a: Ledger,
  b: Ledger,
) {
  require comes_after(later, earlier), runs_on(a, earlier, one), runs_on(b, later, other)
  claim agree(a.logs, b.logs)

  prove every author in 0..a.logs.size {
    every position in 0..min(a.logs[author].size, b.logs[author].size) {
      a.logs[author][position] == b.logs[author][position]
    }
  } by {
    maker_holds(earlier, later, one, a, :edited(a.logs[author][position]))
    maker_holds(later, later, other, b, :edited(b.logs[author][position]))
  }
}

// In sync, a running tablet that's in contact with the head judge's holds just what hers does.
pub proof fn in_sync_with_head(at: Venue, id: TabletId, held: Ledger, hers: Ledger) {
  require runs_on(held, at, id), runs_on(hers, at, head)
  require at.is_in_sync(), at.network.connects(id, head)
  claim held.logs == hers.logs and held.seals == hers.seals

  edits_agree(at, at, id, head, held, hers)
  seals_agree(at, id, head, held, hers)
}

// Syncing can't get stuck. If the peer holds anything that the asker lacks, then some record that
// `Tablet.receive` is claimed to reply with is one that the asker can take.
pub proof fn reply_has_something_to_take(
  at: Venue,
  one: TabletId,
  other: TabletId,
  asker: Ledger,
  peer: Ledger,
) {
  require runs_on(asker, at, one), runs_on(peer, at, other)
  require any record in peer.added { not asker.added.has(record) }
  claim any record in peer.added {
    is_beyond(record, asker.vector(), asker.seals.size)
      and can_follow(record, asker.logs, asker.seals, asker.entrant_count)
  }

  // The first one that it lacks depends only on what it holds.
  first = peer.added.find_where(record => not asker.added.has(record)) else return
  record = peer.added[first]
  earlier = peer.added[..first]
  journal.start_can_be_replayed(peer.added, first + 1, at.devices.size, at.entrant_count)
  ledger.holds_replay(asker, earlier)
  edits_agree(at, at, one, other, asker, peer)
  seals_agree(at, one, other, asker, peer)
  prove is_held(record, peer.logs, peer.seals) and not is_held(record, asker.logs, asker.seals)
  if record is :sealed(seal) {
    ledger.stays_sealable(logs_in(earlier, at.devices.size), asker.logs, seal.cut)
  }

  prove can_follow(record, asker.logs, asker.seals, asker.entrant_count)
}

proof fn seals_agree(at: Venue, one: TabletId, other: TabletId, a: Ledger, b: Ledger) {
  require runs_on(a, at, one), runs_on(b, at, other)
  claim every position in 0..min(a.seals.size, b.seals.size) {
    a.seals[position] == b.seals[position]
  } by {
    maker_holds(at, at, one, a, :sealed(a.seals[position]))
    maker_holds(at, at, other, b, :sealed(b.seals[position]))
  }
}

// What any tablet holds is in its maker's journal for good, even while that tablet is down.
proof fn maker_holds(earlier: Venue, later: Venue, id: TabletId, held: Ledger, record: Record) {
  require comes_after(later, earlier), runs_on(held, earlier, id)
  require is_held(record, held.logs, held.seals)
  claim 0 <= journal.maker(record) < later.devices.size

  spec saved = later.devices[journal.maker(record)].journal
  claim is_held(record, logs_in(saved, later.devices.size), seals_in(saved))

  journal.replay_holds_what_was_saved(saved, record, later.devices.size, later.entrant_count)
}
