// Has the wording of every line that a step prints, and play.stet chooses which lines those are.
// Edits are numbered from 1, so bo#2 is bo's second.
import unicode
import ./cards { Card, Flaws }
import ./conflicts { Score }
import ./cuts { Gap, Span }
import ./direction { marked }
import ./edits { Edit, EntrantId, Entry, TabletId, head }
import ./journal { Record }
import ./ledger { Seal }
import ./ranking { Ranking }
import ./script { Roster }
import ./tablet { SealRefusal, WithdrawalRefusal }
import ./venue { Outcome }

// What `show` and `cards` each print of a cut.
pub type View = ranking | cards

pub fn section(take heading: Text, body: [Text]) -> List<Text> {
  [heading] + body.map(line => "  {line}")
}

pub fn vector_text(roster: Roster, vector: [Size]) -> Text {
  List.filled_by(vector.size, id => "{roster.judges[id]}={vector[id]}").join(" ")
}

fn edit_name(roster: Roster, change: Edit) -> Text {
  "{roster.judges[change.author()]}#{change.position() + 1}"
}

fn score_name(roster: Roster, change: Entry) -> Text {
  "{roster.judges[change.judge]}'s score for {roster.entrants[change.entrant]}"
}

fn edit_text(roster: Roster, change: Edit) -> Text {
  action = match change {
    :entry(entry) => "sets {score_name(roster, entry)} to {entry.points}"
    :signature(signature) => "signs {roster.judges[signature.author]}'s card"
    :withdrawal(withdrawal) => "withdraws {roster.entrants[withdrawal.entrant]}"
  }

  "{edit_name(roster, change)} {action}, having seen {vector_text(roster, change.seen())}"
}

pub fn left_out_lines(roster: Roster, left_out: [Edit]) -> List<Text> {
  left_out.map(change => "left out: {edit_text(roster, change)}")
}

pub fn log_lines(roster: Roster, on: TabletId, changes: [Edit], seals: [Seal]) -> List<Text> {
  section(
    "{roster.judges[on]} holds {changes.size.with_noun("edit", "edits")} "
      + "and {seals.size.with_noun("seal", "seals")}",
    changes.map(change => edit_text(roster, change))
      + seals.map(seal => "{seal.name} at {vector_text(roster, seal.cut)}"),
  )
}

pub fn down_text(roster: Roster, on: TabletId) -> Text { "{roster.judges[on]} is down" }

pub fn crash_text(roster: Roster, on: TabletId) -> Text {
  "{roster.judges[on]} crashes while saving"
}

pub fn restart_text(roster: Roster, on: TabletId, record_count: Size) -> Text {
  "{roster.judges[on]} restarts from {record_count.with_noun("record", "records")}"
}

pub fn sync_text(is_in_sync: Bool, tick: Size) -> Text {
  "{if is_in_sync { "in sync" } else { "still not in sync" }} at tick {tick}"
}

pub fn out_of_contact_text(roster: Roster, on: TabletId) -> Text {
  "{roster.judges[on]} is out of contact with {roster.judges[head]}"
}

pub fn outcome_text(roster: Roster, on: TabletId, outcome: Outcome) -> Text {
  tablet = roster.judges[on]
  match outcome {
    :confirmed(:edited(change)) => edit_text(roster, change)
    :confirmed(:sealed(seal)) => "{tablet} seals {seal.name} at {vector_text(roster, seal.cut)}"
    :crashed(record) => "{tablet} crashes before confirming {record_name(record)}"
    :down => down_text(roster, on)
  }
}

fn record_name(record: Record) -> Text {
  match record {
    :edited(:entry(_)) => "the score"
    :edited(:signature(_)) => "the signature"
    :edited(:withdrawal(_)) => "the withdrawal"
    :sealed(seal) => seal.name
  }
}

pub fn sign_refusal_text(roster: Roster, on: TabletId, flaws: Flaws) -> Text {
  "{roster.judges[on]} refuses to sign: {flaws_text(roster, flaws)}"
}

pub fn withdrawal_refusal_text(
  roster: Roster,
  on: TabletId,
  entrant: EntrantId,
  refusal: WithdrawalRefusal,
) -> Text {
  reason = match refusal {
    :not_head => "only {roster.judges[head]}, the head judge, can withdraw an entrant"
    :already_withdrawn(held) => "already withdrawn by {edit_name(roster, :withdrawal(held))}"
  }

  "{roster.judges[on]} refuses to withdraw {roster.entrants[entrant]}: {reason}"
}

pub fn seal_refusal_lines(
  roster: Roster,
  on: TabletId,
  name: Str,
  refusal: SealRefusal,
) -> List<Text> {
  reason = match refusal {
    :not_head => "only {roster.judges[head]}, the head judge, can seal"
    :name_taken(cut) => "it's already sealed at {vector_text(roster, cut)}"
    :incomplete(gaps) => gaps.map(gap => gap_text(roster, gap)).join("; ")
    :unsigned(_) => "not every card is signed"
  }

  section(
    "{roster.judges[on]} refuses to seal {name}: {reason}",
    if refusal is :unsigned(unsigned) { card_lines(roster, unsigned) } else { [] },
  )
}

fn span_text(roster: Roster, span: Span) -> Text {
  author = roster.judges[span.author]
  first = "{author}#{span.start + 1}"
  if span.end == span.start + 1 { first } else { "{first} to {author}#{span.end}" }
}

fn gap_text(roster: Roster, gap: Gap) -> Text {
  match gap {
    :absent(span) => "it lacks {span_text(roster, span)}"
    :outside(dependent, span) =>
      "{edit_name(roster, dependent)} depends on {span_text(roster, span)}, outside the cut"
  }
}

fn entrants_text(roster: Roster, entrants: [EntrantId]) -> Text {
  entrants.map(entrant => roster.entrants[entrant]).join(", ")
}

fn flaws_text(roster: Roster, flaws: Flaws) -> Text {
  var parts = List<Text>()
  if not flaws.blanks.is_empty() {
    parts.push("no score for {entrants_text(roster, flaws.blanks)}")
  }

  if not flaws.conflicts.is_empty() {
    parts.push("conflict over {entrants_text(roster, flaws.conflicts)}")
  }

  parts.join("; ")
}

pub fn no_seal_text(roster: Roster, on: TabletId, name: Str) -> Text {
  "{roster.judges[on]} holds no seal named {name}"
}

pub fn view_heading(roster: Roster, view: View, on: TabletId, seal: Text?, cut: [Size]) -> Text {
  title = match (view, seal) {
    (:ranking, none) => "standings"
    (:ranking, some(name)) => name
    (:cards, none) => "cards"
    (:cards, some(name)) => "cards for {name}"
  }

  state = if seal is none { "not sealed," } else { "sealed" }
  "{title} on {roster.judges[on]}, {state} at {vector_text(roster, cut)}"
}

fn signing_text(roster: Roster, card: Card) -> Text {
  signature = card.signature else return "has not signed"
  name = edit_name(roster, :signature(signature))
  if card.uncovered.is_empty() { return "signed with {name}" }
  uncovered = card.uncovered.map(entry => edit_name(roster, :entry(entry)))
  "must sign again: {name} doesn't cover {uncovered.join(", ")}"
}

pub fn card_lines(roster: Roster, shown: [Card]) -> List<Text> {
  shown.map(card => {
    line = "{roster.judges[card.judge]} {signing_text(roster, card)}"
    if card.flaws.is_empty() { line } else { "{line}; {flaws_text(roster, card.flaws)}" }
  })
}

// A table with a column for each judge, a line for each conflict, and then any who are withdrawn.
pub fn ranking_lines(listed: Roster, ranking: Ranking) -> List<Text> {
  roster = Roster {
    judges: listed.judges.map(name => marked(name)),
    entrants: listed.entrants.map(name => marked(name)),
  }

  headings: List<Text> = ["place", "entrant", "total"]
  var rows: List<List<Text>> = [headings + roster.judges], notes = List<Text>()
  for row in ranking.rows {
    var cells: List<Text> = ["{row.place}", roster.entrants[row.tally.entrant], "{row.tally.total}"]
    for entered in row.tally.scores {
      match entered {
        none => cells.push("-")
        some(score) if score.losers.is_empty() => cells.push("{score.winner.points}")
        some(score) => {
          cells.push("*{score.winner.points}")
          notes.push(conflict_text(roster, score))
        }
      }
    }

    rows.push(cells)
  }

  if not ranking.withdrawn.is_empty() {
    notes.push("withdrawn: {entrants_text(roster, ranking.withdrawn)}")
  }

  table_lines(rows) + notes
}

const entrant_column = 1

// This can't use `unicode.format_table`, which drops the marks around a right-to-left name.
fn table_lines(rows: [List<Text>]) -> List<Text> {
  var widths = List.filled(rows[0].size, 0)
  for cells in rows {
    for column, cell in cells {
      widths[column] = max(widths[column], unicode.display_width(cell))
    }
  }

  rows.map(cells => {
    var line = ""
    for column, cell in cells {
      if column > 0 { line.add("  ") }
      width = widths[column]
      line.add(
        if column == entrant_column {
          unicode.pad_end(cell, width)
        } else {
          unicode.pad_start(cell, width)
        }
      )
    }

    line
  })
}

fn conflict_text(roster: Roster, score: Score) -> Text {
  losers =
    score.losers.map(loser => "{loser.points} ({edit_name(roster, :entry(loser))})").join(" and ")
  "* {score_name(roster, score.winner)}: "
    + "{score.winner.points} ({edit_name(roster, :entry(score.winner))}) wins over {losers}"
}
