// What one tablet holds. It only ever grows.
import ./edits { Edit, Vector }

// Each tablet's edits, in the order that it made them.
pub type Logs = List<List<Edit>>

pub type Ledger { pub readonly entrant_count: Size, pub readonly logs: Logs }
  // No edit is held twice, or without the ones that its author made before it.
  claim every author, log in @logs {
    every position, change in log {
      change.author == author and change.seen.size == @logs.size and change.position() == position
    }
  }
  // No edit is lost or altered.
  claim every method {
    extends(@logs, old @logs) and @entrant_count == old @entrant_count
  }

pub spec fn extends(later: [List<Edit>], earlier: [List<Edit>]) -> Bool {
  later.size == earlier.size and every author, log in earlier { log.is_prefix_of(later[author]) }
}

// Whether the logs have every edit that `vector` stands for.
pub fn holds(logs: [List<Edit>], vector: [Size]) -> Bool {
  vector.size == logs.size and every author, count in vector { count <= logs[author].size }
}

pub fn Ledger.new(tablet_count: Size, entrant_count: Size) -> Ledger {
  Ledger { entrant_count, logs: List.filled(tablet_count, List<Edit>()) }
}

pub fn Ledger.vector(self) -> Vector { @logs.map(log => log.size) }

// Returns false for a repeat, and for an edit that has come before one that its author had seen.
pub fn Ledger.add_edit(edit self, change: Edit) -> Bool {
  claim result
    == (holds(old @logs, change.seen)
      and change.position() == (old @logs)[change.author].size
      and change.entrant < @entrant_count)
  claim if result {
    @logs == (old @logs).with_item_at(change.author, (old @logs)[change.author] + [change])
  } else {
    self == old self
  }

  if not holds(@logs, change.seen) or change.entrant >= @entrant_count { return false }
  if change.position() != @logs[change.author].size { return false }
  @logs[change.author].push(change)
  true
}

// The edits that a tablet at `vector` lacks, in an order in which it can add them all.
pub fn Ledger.edits_beyond(self, vector: [Size]) -> List<Edit> {
  require vector.size == @logs.size

  var lacked = List<Edit>()
  for author, log in @logs {
    if vector[author] < log.size { lacked.extend(log[vector[author]..]) }
  }

  // Whoever has seen an edit has also seen all that its author had, and so has a larger sum.
  lacked.sort_by_int(change => change.seen.sum())
  lacked
}
