// A tablet's saved state is a journal of records. This says what a journal stands for.
import ./cuts { is_sealable }
import ./edits { Edit, head }
import ./ledger { Seal }

// Records are also what tablets swap.
pub type Record = edited(Edit) | sealed(Seal)

pub spec fn maker(record: Record) -> Int {
  match record {
    :edited(change) => change.author()
    :sealed(_) => head
  }
}

// The record is there, at its own position.
pub spec fn is_held(record: Record, logs: [List<Edit>], seals: [Seal]) -> Bool {
  match record {
    :edited(change) =>
      change.author() < logs.size and logs[change.author()].get(change.position()) == change
    :sealed(seal) => seals.get(seal.position) == seal
  }
}

// The journal's edits, as a log for each author.
pub spec fn logs_in(saved: [Record], tablet_count: Size) -> [List<Edit>] {
  claim result.size == tablet_count

  last = saved.last() else return range_list(0, tablet_count).map(_ => List<Edit>())
  logs = logs_in(saved[..saved.size - 1], tablet_count)
  if last is :edited(change) and change.author() < tablet_count {
    logs.with_item_at(change.author(), logs[change.author()] + [change])
  } else {
    logs
  }
}

pub spec fn seals_in(saved: [Record]) -> [Seal] {
  last = saved.last() else return []
  seals = seals_in(saved[..saved.size - 1])
  if last is :sealed(seal) { seals + [seal] } else { seals }
}

// The record is its maker's next, and all that it depends on is held.
pub spec fn can_follow(
  record: Record,
  logs: [List<Edit>],
  seals: [Seal],
  entrant_count: Int,
) -> Bool {
  match record {
    :edited(change) => change.seen().size == logs.size
      and (every author, count in change.seen() { count <= logs[author].size })
      and change.position() == logs[change.author()].size
      and not (change is :entry(entry) and entry.entrant >= entrant_count)
      and not (change is :withdrawal(withdrawal) and withdrawal.entrant >= entrant_count)
    :sealed(seal) => seal.position == seals.size
      and is_sealable(logs, seal.cut)
      and every held in seals { held.name != seal.name }
  }
}

// Each record can follow the ones before it.
pub spec fn can_replay(saved: [Record], tablet_count: Size, entrant_count: Int) -> Bool {
  last = saved.last() else return true
  earlier = saved[..saved.size - 1]
  can_replay(earlier, tablet_count, entrant_count)
    and can_follow(last, logs_in(earlier, tablet_count), seals_in(earlier), entrant_count)
}

// A crash partway through a save leaves a journal that can still be replayed.
pub proof fn start_can_be_replayed(
  saved: [Record],
  size: Int,
  tablet_count: Size,
  entrant_count: Int,
) {
  require can_replay(saved, tablet_count, entrant_count), 0 <= size <= saved.size
  decreases saved.size
  claim can_replay(saved[..size], tablet_count, entrant_count)

  if size < saved.size {
    start_can_be_replayed(saved[..saved.size - 1], size, tablet_count, entrant_count)
  }
}

pub proof fn replay_holds_what_was_saved(
  saved: [Record],
  record: Record,
  tablet_count: Size,
  entrant_count: Int,
) {
  require can_replay(saved, tablet_count, entrant_count)
  decreases saved.size
  claim saved.has(record) == is_held(record, logs_in(saved, tablet_count), seals_in(saved))

  if saved.size > 0 {
    replay_holds_what_was_saved(saved[..saved.size - 1], record, tablet_count, entrant_count)
  }
}

pub proof fn name_is_sealed_once(
  saved: [Record],
  a: Seal,
  b: Seal,
  tablet_count: Size,
  entrant_count: Int,
) {
  require can_replay(saved, tablet_count, entrant_count)
  require seals_in(saved).has(a), seals_in(saved).has(b)
  decreases saved.size
  claim a.name != b.name or a == b

  earlier = saved[..saved.size - 1]
  if seals_in(earlier).has(a) and seals_in(earlier).has(b) {
    name_is_sealed_once(earlier, a, b, tablet_count, entrant_count)
  }
}
