// Score edits, and the version vectors that say which came after which.

// A tablet's position in the list of judges. Each judge has one tablet, so it names the judge too.
pub type TabletId = Size

// An entrant's position in the list of entrants.
pub type EntrantId = Size

// A count of edits for each tablet. It stands for that many of the tablet's first edits.
pub type Vector = List<Size>

pub const head: TabletId = 0

// Sets `judge`'s score for `entrant`. `seen` is what its author held just before making it.
pub data Edit { author: TabletId, seen: Vector, judge: TabletId, entrant: EntrantId, points: Int }
  where author < seen.size and judge < seen.size

// How many edits its author made before this one.
pub fn Edit.position(self) -> Size { @seen[@author] }

pub fn Edit.is_within(self, vector: [Size]) -> Bool {
  @author < vector.size and @position() < vector[@author]
}
