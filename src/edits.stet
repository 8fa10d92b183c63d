// Edits, and the version vectors that say which came after which.

// A tablet's position in the list of judges. Each judge has one tablet, so it names the judge too.
pub type TabletId = Size

// An entrant's position in the list of entrants.
pub type EntrantId = Size

// A count of edits for each tablet. It stands for that many of the tablet's first edits.
pub type Vector = List<Size>

pub const head: TabletId = 0

// Sets `judge`'s score for `entrant`. `seen` is what its author held just before making it.
pub data Entry { author: TabletId, seen: Vector, judge: TabletId, entrant: EntrantId, points: Int }
  where author < seen.size and judge < seen.size

// Signs its author's own card, as it stood at `seen`.
pub data Signature { author: TabletId, seen: Vector } where author < seen.size

// Takes `entrant` out of the contest. It names no author, since only the head judge can make one.
pub data Withdrawal { seen: Vector, entrant: EntrantId } where head < seen.size

// All kinds are numbered, saved and synced alike. Only entries set scores.
pub type Edit = entry(Entry) | signature(Signature) | withdrawal(Withdrawal)

pub fn Edit.author(self) -> TabletId {
  match self {
    :entry(entry) => entry.author
    :signature(signature) => signature.author
    :withdrawal(_) => head
  }
}

pub fn Edit.seen(self) -> [Size] {
  match self {
    :entry(entry) => entry.seen
    :signature(signature) => signature.seen
    :withdrawal(withdrawal) => withdrawal.seen
  }
}

// How many edits its author made before this one.
pub fn Edit.position(self) -> Size { @seen()[@author()] }

// Whether `vector` stands for the edit that `author` made at this position.
fn covers(vector: [Size], author: TabletId, position: Size) -> Bool {
  author < vector.size and position < vector[author]
}

pub fn Edit.is_within(self, vector: [Size]) -> Bool { covers(vector, @author(), @position()) }

pub fn Entry.is_within(self, vector: [Size]) -> Bool { covers(vector, @author, @seen[@author]) }

// What some edits bring to a ranking or a card: their entries, and the entrants that they withdraw.
pub data Counted { entries: List<Entry> = [], withdrawn: List<EntrantId> = [] }

pub fn Counted.add(edit self, changes: [Edit]) {
  claim @entries == old @entries + entries_in(changes)
  claim @withdrawn == old @withdrawn + withdrawn_in(changes)

  for change in changes {
    match change {
      :entry(entry) => @entries.push(entry)
      :withdrawal(withdrawal) => @withdrawn.push(withdrawal.entrant)
      :signature(_) => {}
    }
  }
}

pub spec fn entries_in(changes: [Edit]) -> [Entry] {
  claim every entry: Entry { result.has(entry) == changes.has(:entry(entry)) }

  last = changes.last() else return []
  earlier = entries_in(changes[..changes.size - 1])
  if last is :entry(entry) { earlier + [entry] } else { earlier }
}

pub spec fn withdrawn_in(changes: [Edit]) -> [EntrantId] {
  claim every entrant: EntrantId {
    result.has(entrant) == any change in changes {
      change is :withdrawal(withdrawal) and withdrawal.entrant == entrant
    }
  }

  last = changes.last() else return []
  earlier = withdrawn_in(changes[..changes.size - 1])
  if last is :withdrawal(withdrawal) { earlier + [withdrawal.entrant] } else { earlier }
}
