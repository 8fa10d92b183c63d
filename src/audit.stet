// An onlooker who remembers what each tablet has shown, and notices if one contradicts it.
import ./edits { Edit, TabletId, Vector }
import ./ledger { Ledger, Seal }
import ./ranking { Ranking }

pub table Breach  | message: Str {
  edit_differs    | "two different edits have the same author and number"
  ranking_differs | "a sealed ranking has changed, or differs between tablets"
  forgot          | "a tablet has lost an edit or a seal"
  left_behind     | "an edit or a seal never reached some tablet"
}

// A tablet is read again in full once it has had a glance for each this many records that it holds.
const records_per_glance = 300

// `glances` is how many there have been since the tablet was last read in full.
data Progress { vector: Vector, seal_count: Size, glances: Int = 0 }

// The Maps hold each edit and each seal as it was first seen, on any tablet.
pub type Audit {
  edits: Map<(TabletId, Size), Edit> = Map(),
  seals: Map<Text, (Seal, Ranking)> = Map(),
  progress: Map<TabletId, Progress> = Map(),
}

pub fn Audit.new() -> Audit { Audit {} }

// Checks all that the tablet holds.
pub fn Audit.observe(edit self, id: TabletId, held: Ledger) {
  @note_progress(id, held, glances: 0)
  @check_beyond(held, List.filled(held.logs.size, Size(0)), 0)
}

// Checks what's new on the tablet, and the rest so seldom that a long history costs no more. It
// can miss a change to an old record that's soon undone.
pub fn Audit.glance(edit self, id: TabletId, held: Ledger) {
  was = copy @progress.get(id) else return @observe(id, held)
  glances = was.glances + 1
  if glances * records_per_glance >= held.vector().sum() + held.seals.size {
    return @observe(id, held)
  }

  @note_progress(id, held, glances)
  @check_beyond(held, was.vector, was.seal_count)
}

fn Audit.note_progress(edit self, id: TabletId, held: Ledger, glances: Int) {
  now = Progress { vector: held.vector(), seal_count: held.seals.size, glances }
  was = @progress.put(id, now) else return
  if not ledger.holds(held.logs, was.vector) or held.seals.size < was.seal_count {
    fail Breach.forgot
  }
}

// Compares each record that's beyond these counts with how it was first seen.
fn Audit.check_beyond(edit self, held: Ledger, vector: [Size], seal_count: Size) {
  for author, log in held.logs {
    for position in vector[author]..log.size {
      first = @edits.get_or_insert_by((author, position), () => log[position])
      if first != log[position] { fail Breach.edit_differs }
    }
  }

  for seal in held.seals[seal_count..] {
    shown = (copy seal, held.ranking_at(seal.cut))
    if @seals.get_or_insert(seal.name, shown) != shown { fail Breach.ranking_differs }
  }
}

// Call this once the tablets have had time to sync, and each has been observed since.
pub fn Audit.check_all_arrived(self) {
  for _, reached in @progress {
    if reached.vector.sum() != @edits.size or reached.seal_count != @seals.size {
      fail Breach.left_behind
    }
  }
}
