// An onlooker who remembers what each tablet has shown, and notices if one contradicts it.
import ./edits { Edit, TabletId, Vector }
import ./ledger { Ledger, Seal }
import ./ranking { Ranking }

pub table Breach  | message: Str {
  edit_differs    | "two different edits have the same author and number"
  ranking_differs | "a sealed ranking has changed, or differs between tablets"
  forgot          | "a tablet has lost an edit or a seal"
  left_behind     | "an edit or a seal never reached some tablet"
}

data Progress { vector: Vector, seal_count: Size }

// The Maps hold each edit and each seal as it was first seen, on any tablet.
pub type Audit {
  edits: Map<(TabletId, Size), Edit> = Map(),
  seals: Map<Text, (Seal, Ranking)> = Map(),
  progress: Map<TabletId, Progress> = Map(),
}

pub fn Audit.new() -> Audit { Audit {} }

pub fn Audit.observe(edit self, id: TabletId, held: Ledger) {
  if @progress.put(id, Progress { vector: held.vector(), seal_count: held.seals.size })
      is some(was) {
    if not ledger.holds(held.logs, was.vector) or held.seals.size < was.seal_count {
      fail Breach.forgot
    }
  }

  for author, log in held.logs {
    for position, change in log {
      first = @edits.get_or_insert_by((author, position), () => change)
      if first != change { fail Breach.edit_differs }
    }
  }

  for seal in held.seals {
    shown = (copy seal, held.ranking_at(seal.cut))
    if @seals.get_or_insert(seal.name, shown) != shown { fail Breach.ranking_differs }
  }
}

// Call this once the tablets have had time to sync, and each has been observed since.
pub fn Audit.check_all_arrived(self) {
  for _, reached in @progress {
    if reached.vector.sum() != @edits.size or reached.seal_count != @seals.size {
      fail Breach.left_behind
    }
  }
}
