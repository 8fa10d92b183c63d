part of ledger

proof fn same_edits_included(a: [List<Edit>], b: [List<Edit>], cut: [Size]) {
  require agree(a, b), cut.size == a.size
  require every author in 0..cut.size { cut[author] <= min(a[author].size, b[author].size) }
  decreases a.size
  claim included(a, cut) == included(b, cut)

  if a.size > 0 {
    last = a.size - 1
    same_edits_included(a[..last], b[..last], cut[..last])
  }
}

proof fn each_score_has_an_edit_that_stands(held: Ledger, cut: [Size]) {
  require cut.size == held.logs.size
  claim every entrant in 0..held.entrant_count {
    every judge in 0..held.logs.size {
      rivals = ranking.edits_to(entries_in(included(held.logs, cut)), entrant, judge)
      rivals.is_empty() or any change in rivals { stands(change, rivals) }
    }
  } by {
    rivals = ranking.edits_to(entries_in(included(held.logs, cut)), entrant, judge)
    prove every change in rivals { held.added.has(:edited(:entry(change))) } by {
      cut_fixes_what_counts(held, cut, :entry(change))
    }

    latest_rival_stands(held.added, rivals, held.logs.size, held.entrant_count)
  }
}

// Edits can't replace each other in a circle, since none has seen one that was added after it.
proof fn latest_rival_stands(
  saved: [Record],
  rivals: [Entry],
  tablet_count: Size,
  entrant_count: Int,
) {
  require can_replay(saved, tablet_count, entrant_count)
  require every change in rivals { saved.has(:edited(:entry(change))) }
  decreases saved.size
  claim rivals.is_empty() or any change in rivals { stands(change, rivals) }

  if saved.last() is some(last) {
    earlier = saved[..saved.size - 1]
    if last is :edited(:entry(change)) and rivals.has(change) {
      prove every rival in rivals {
        rival.seen.size == tablet_count and rival.seen[change.author] <= change.seen[change.author]
      } by {
        if rival != change {
          has_seen_only_what_is_saved(earlier, :entry(rival), tablet_count, entrant_count)
        }
      }
    } else {
      latest_rival_stands(earlier, rivals, tablet_count, entrant_count)
    }
  }
}

proof fn has_seen_only_what_is_saved(
  saved: [Record],
  change: Edit,
  tablet_count: Size,
  entrant_count: Int,
) {
  require can_replay(saved, tablet_count, entrant_count), saved.has(:edited(change))
  decreases saved.size
  claim change.seen().size == tablet_count
    and every author, count in change.seen() { count <= logs_in(saved, tablet_count)[author].size }

  earlier = saved[..saved.size - 1]
  if earlier.has(:edited(change)) {
    has_seen_only_what_is_saved(earlier, change, tablet_count, entrant_count)
  }
}

// A ledger that has each of a journal's records, in whatever order, has all that it stands for.
pub proof fn holds_replay(held: Ledger, saved: [Record]) {
  require can_replay(saved, held.logs.size, held.entrant_count)
  require every record in saved { held.added.has(record) }
  decreases saved.size
  claim extends(held.logs, logs_in(saved, held.logs.size))
    and seals_in(saved).is_prefix_of(held.seals)

  if saved.last() is some(last) { holds_replay(held, saved[..saved.size - 1]) }
}

pub proof fn stays_sealable(earlier: [List<Edit>], later: [List<Edit>], cut: [Size]) {
  require is_sealable(earlier, cut), extends(later, earlier)
  claim is_sealable(later, cut)
}

proof fn entries_in_both(a: [Edit], b: [Edit]) {
  decreases b.size
  claim entries_in(a + b) == entries_in(a) + entries_in(b)

  if b.size > 0 { entries_in_both(a, b[..b.size - 1]) }
}

proof fn withdrawn_in_both(a: [Edit], b: [Edit]) {
  decreases b.size
  claim withdrawn_in(a + b) == withdrawn_in(a) + withdrawn_in(b)

  if b.size > 0 { withdrawn_in_both(a, b[..b.size - 1]) }
}

spec fn start_of(log: [Edit], count: Size) -> [Edit] { log[..min(count, log.size)] }

proof fn same_entries_included(a: [List<Edit>], b: [List<Edit>], a_cut: [Size], b_cut: [Size]) {
  require b.size == a.size, a_cut.size == a.size, b_cut.size == a.size
  require every author in 0..a.size {
    entries_in(start_of(a[author], a_cut[author])) == entries_in(start_of(b[author], b_cut[author]))
  }

  decreases a.size
  claim entries_in(included(a, a_cut)) == entries_in(included(b, b_cut))

  if a.size > 0 {
    last = a.size - 1
    same_entries_included(a[..last], b[..last], a_cut[..last], b_cut[..last])
    entries_in_both(included(a[..last], a_cut[..last]), start_of(a[last], a_cut[last]))
    entries_in_both(included(b[..last], b_cut[..last]), start_of(b[last], b_cut[last]))
  }
}

proof fn same_withdrawn_included(a: [List<Edit>], b: [List<Edit>], a_cut: [Size], b_cut: [Size]) {
  require b.size == a.size, a_cut.size == a.size, b_cut.size == a.size
  require every author in 0..a.size {
    withdrawn_in(start_of(a[author], a_cut[author]))
      == withdrawn_in(start_of(b[author], b_cut[author]))
  }

  decreases a.size
  claim withdrawn_in(included(a, a_cut)) == withdrawn_in(included(b, b_cut))

  if a.size > 0 {
    last = a.size - 1
    same_withdrawn_included(a[..last], b[..last], a_cut[..last], b_cut[..last])
    withdrawn_in_both(included(a[..last], a_cut[..last]), start_of(a[last], a_cut[last]))
    withdrawn_in_both(included(b[..last], b_cut[..last]), start_of(b[last], b_cut[last]))
  }
}

proof fn stays_withdrawn(held: Ledger, seen: [Size], cut: [Size]) {
  require seen.size == held.logs.size, cut.size == held.logs.size
  require every author in 0..cut.size { seen[author] <= cut[author] }
  claim every entrant in withdrawn_in(included(held.logs, seen)) {
    withdrawn_in(included(held.logs, cut)).has(entrant)
  }

  prove every change in included(held.logs, seen) { included(held.logs, cut).has(change) } by {
    cut_fixes_what_counts(held, seen, change)
    cut_fixes_what_counts(held, cut, change)
  }
}

spec fn sets_score(change: Edit, entrant: Int, judge: Int) -> Bool {
  change is :entry(entry) and entry.entrant == entrant and entry.judge == judge
}

proof fn same_score_in_log(log: [Edit], start: Int, end: Int, entrant: Int, judge: Int) {
  require 0 <= start <= end <= log.size
  require every position in start..end { not sets_score(log[position], entrant, judge) }
  decreases end
  claim ranking.edits_to(entries_in(log[..end]), entrant, judge)
    == ranking.edits_to(entries_in(log[..start]), entrant, judge)

  if start < end { same_score_in_log(log, start, end - 1, entrant, judge) }
}

// Two cuts have the same edits to a score if no edit between them sets it.
proof fn same_score_included(
  logs: [List<Edit>],
  seen: [Size],
  cut: [Size],
  entrant: Int,
  judge: Int,
) {
  require seen.size == logs.size, cut.size == logs.size
  require every author in 0..logs.size {
    seen[author] <= cut[author] <= logs[author].size
      and every position in seen[author]..cut[author] {
        not sets_score(logs[author][position], entrant, judge)
      }
  }

  decreases logs.size
  claim ranking.edits_to(entries_in(included(logs, cut)), entrant, judge)
    == ranking.edits_to(entries_in(included(logs, seen)), entrant, judge)

  if logs.size > 0 {
    last = logs.size - 1
    same_score_included(logs[..last], seen[..last], cut[..last], entrant, judge)
    same_score_in_log(logs[last], seen[last], cut[last], entrant, judge)
    entries_in_both(included(logs[..last], seen[..last]), logs[last][..seen[last]])
    entries_in_both(included(logs[..last], cut[..last]), logs[last][..cut[last]])
  }
}

proof fn signature_covers_score(
  held: Ledger,
  cut: [Size],
  judge: TabletId,
  seen: [Size],
  entrant: EntrantId,
) {
  require is_sealable(held.logs, cut), judge < held.logs.size, seen.size == cut.size
  require every author in 0..cut.size { seen[author] <= cut[author] }
  require held.cards_at(cut)[judge].is_signed()
  require held.cards_at(cut)[judge].signature is some(latest) and latest.seen == seen
  require not withdrawn_in(included(held.logs, cut)).has(entrant)
  claim ranking.edits_to(entries_in(included(held.logs, cut)), entrant, judge)
    == ranking.edits_to(entries_in(included(held.logs, seen)), entrant, judge)

  prove every author in 0..cut.size {
    every position in seen[author]..cut[author] {
      not sets_score(held.logs[author][position], entrant, judge)
    }
  } by {
    cut_fixes_what_counts(held, cut, held.logs[author][position])
  }

  same_score_included(held.logs, seen, cut, entrant, judge)
}

proof fn signed_card_has_no_flaw(held: Ledger, cut: [Size], judge: TabletId) {
  require cut.size == held.logs.size, judge < held.logs.size, held.cards_at(cut)[judge].is_signed()
  claim every entrant in 0..held.entrant_count {
    if not withdrawn_in(included(held.logs, cut)).has(entrant) {
      conflicts.resolve(ranking.edits_to(entries_in(included(held.logs, cut)), entrant, judge))
          is some(score)
        and score.losers.is_empty()
    }
  } by {
    flaws = held.cards_at(cut)[judge].flaws
    prove not flaws.blanks.has(entrant) and not flaws.conflicts.has(entrant)
  }
}

proof fn withdrawal_is_all_that_is_new(earlier: Ledger, later: Ledger, made: Withdrawal) {
  require has_taken(later, earlier, made)

  spec was = included(earlier.logs, earlier.vector())
  spec now = included(later.logs, later.vector())
  claim every change: Edit {
    now.has(change) == (was.has(change) or change == :withdrawal(made))
  }

  claim entries_in(now) == entries_in(was)
  claim every entrant: EntrantId {
    withdrawn_in(now).has(entrant) == (withdrawn_in(was).has(entrant) or entrant == made.entrant)
  }

  same_entries_included(earlier.logs, later.logs, earlier.vector(), later.vector())
  prove every change: Edit {
    now.has(change) == (was.has(change) or change == :withdrawal(made))
  } by {
    cut_fixes_what_counts(earlier, earlier.vector(), change)
    cut_fixes_what_counts(later, later.vector(), change)
  }
}
