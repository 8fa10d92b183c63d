// Compares the tablets with a slow model that's written from the spec's words. The model never
// reads an edit's vector: it notes which edits were on the author's disk at the time.
import random
import ./cards { Card, Flaws }
import ./cuts { Gap }
import ./edits { Edit }
import ./network { Conditions }
import ./ranking { Ranking }
import ./venue { Outcome, Venue }

const judge_count = 4
const entrant_count = 3

// An author, and a number that starts at 1.
type Id = (Int, Int)

data Entry { id: Id, seen: List<Id>, judge: Int, entrant: Int, points: Int }

// Each judge's points, with the winner first and then the losers from lowest to highest.
data Line { place: Int, entrant: Int, total: i128, points: List<List<Int>> }

// `shown` is the standings on the judge's tablet as they signed.
data Signing { id: Id, seen: List<Id>, shown: List<Line> }

data Withdrawing { id: Id, seen: List<Id>, entrant: Int }

data CardLine { judge: Int, signature: Id?, uncovered: List<Id>, flaws: Flaws }

type Model {
  entries: List<Entry> = [],
  signings: List<Signing> = [],
  withdrawings: List<Withdrawing> = [],
  sealed: Map<Text, List<Line>> = Map(),
  sealed_cards: Map<Text, List<CardLine>> = Map(),
  certified_count: Int = 0,
}

fn saved_ids(venue: Venue, on: Size) -> List<Id> {
  var ids = List<Id>()
  for record in venue.devices[on].journal {
    if record is :edited(change) {
      author = Int(change.author())
      ids.push((author, 1 + ids.count(id => id.0 == author)))
    }
  }

  ids
}

fn ids_in(cut: [Size]) -> List<Id> {
  var ids = List<Id>()
  for author, count in cut {
    for number in 1..=count { ids.push((author, number)) }
  }

  ids
}

fn Model.points(self, counted: [Id], judge: Int, entrant: Int) -> List<Int> {
  rivals = @entries.filter(e => counted.has(e.id) and e.judge == judge and e.entrant == entrant)
  standing = rivals.filter(entry => not rivals.any(rival => rival.seen.has(entry.id)))
  for author in [0, judge, 1, 2, 3] {
    winner = standing.first_where(entry => entry.id.0 == author) else continue
    losers = standing.filter(entry => entry.id != winner.id)
    return [winner.points] + losers.map(entry => entry.points).sorted()
  }

  expect rivals.is_empty()
  []
}

fn Model.is_withdrawn(self, counted: [Id], entrant: Int) -> Bool {
  @withdrawings.any(made => made.entrant == entrant and counted.has(made.id))
}

fn all_entrants() -> List<Size> { List.filled_by(entrant_count, entrant => Size(entrant)) }

fn Model.competing(self, counted: [Id]) -> List<Size> {
  all_entrants().filter(entrant => not @is_withdrawn(counted, entrant))
}

fn Model.ranking(self, counted: [Id]) -> List<Line> {
  var lines = @competing(counted).map(entrant => {
    points = List.filled_by(judge_count, judge => @points(counted, judge, entrant))
    Line { place: 0, entrant, total: points.sum(values => values.first() else 0), points }
  })

  lines.sort_by(line => (-line.total, line.entrant))
  for i in 0..lines.size {
    is_tied = i > 0 and lines[i].total == lines[i - 1].total
    lines[i].place = if is_tied { lines[i - 1].place } else { i + 1 }
  }

  lines
}

fn lines_of(ranking: Ranking) -> List<Line> {
  expect ranking.withdrawn
    == all_entrants().filter(entrant => not ranking.rows.any(row => row.tally.entrant == entrant))
  ranking.rows.map(row => {
    points = row.tally.scores.map(entered => {
      score = entered else return List<Int>()
      [score.winner.points] + score.losers.map(loser => loser.points).sorted()
    })

    Line { place: row.place, entrant: row.tally.entrant, total: row.tally.total, points }
  })
}

fn Model.card(self, counted: [Id], judge: Int) -> CardLine {
  entrants = @competing(counted)
  flaws = Flaws {
    blanks: entrants.filter(entrant => @points(counted, judge, entrant).size == 0),
    conflicts: entrants.filter(entrant => @points(counted, judge, entrant).size > 1),
  }

  latest = @signings.last_where(signing => signing.id.0 == judge and counted.has(signing.id))
    else return CardLine { judge, signature: none, uncovered: [], flaws }
  own = @entries
    .filter(entry => entry.judge == judge and not @is_withdrawn(counted, entry.entrant))
    .map(entry => entry.id)
  uncovered = own.filter(id => counted.has(id) and not latest.seen.has(id)).sorted()
  CardLine { judge, signature: latest.id, uncovered, flaws }
}

fn CardLine.is_signed(self) -> Bool { @signature is not none and @uncovered.is_empty() }

fn Model.cards(self, counted: [Id]) -> List<CardLine> {
  List.filled_by(judge_count, judge => @card(counted, judge))
}

fn id_of(change: Edit) -> Id { (change.author(), change.position() + 1) }

fn card_lines_of(shown: [Card]) -> List<CardLine> {
  shown.map(card => CardLine {
    judge: card.judge,
    signature: card.signature.map(signature => id_of(:signature(signature))),
    uncovered: card.uncovered.map(entry => id_of(:entry(entry))),
    flaws: card.flaws,
  })
}

fn Model.ids(self) -> List<Id> {
  @entries.map(entry => entry.id)
    + @signings.map(signing => signing.id)
    + @withdrawings.map(made => made.id)
}

fn Model.seen_by(self, id: Id) -> List<Id> {
  if @entries.first_where(entry => entry.id == id) is some(entry) { return entry.seen }
  if @withdrawings.first_where(other => other.id == id) is some(made) { return made.seen }
  signing = @signings.first_where(made => made.id == id) else panic("no such edit")
  signing.seen
}

fn Model.next_id(self, on: Size) -> Id { (on, 1 + @ids().count(id => id.0 == on)) }

fn Model.enter_any_score(edit self, edit venue: Venue, on: Size, edit rng: random.Rng) {
  @enter_score(edit venue, on, rng.below(judge_count), rng.below(entrant_count), rng.between(-1, 3))
}

fn Model.enter_score(
  edit self,
  edit venue: Venue,
  on: Size,
  judge: Size,
  entrant: Size,
  points: Int,
) {
  seen = saved_ids(venue, on)
  id = @next_id(on)
  outcome = venue.enter_score(on, judge, entrant, points)
  is_saved = saved_ids(venue, on).has(id)
  if outcome is :confirmed(_) { expect is_saved }
  if is_saved { @entries.push(Entry { id, seen, judge, entrant, points }) }
}

// A tablet that doesn't refuse either crashes, or confirms what it has saved.
fn is_accepted(outcome: Outcome, is_saved: Bool) -> Bool {
  outcome is :crashed(_) or (outcome is :confirmed(_) and is_saved)
}

fn Model.sign(edit self, edit venue: Venue, on: Size) {
  running = venue.devices[on].tablet else return
  shown = lines_of(running.ledger.ranking_at(running.ledger.vector()))
  (id, seen) = (@next_id(on), saved_ids(venue, on))
  flaws = @card(seen, on).flaws
  if flaws == Flaws {} {
    outcome = venue.sign(on)
    expect is_accepted(outcome, saved_ids(venue, on).has(id))
  } else {
    expect venue.sign(on) fails given and given == flaws
    expect not saved_ids(venue, on).has(id)
  }

  if saved_ids(venue, on).has(id) { @signings.push(Signing { id, seen, shown }) }
}

fn Model.withdraw(edit self, edit venue: Venue, on: Size, entrant: Size) {
  was = copy venue.devices[on].tablet else return
  (id, seen) = (@next_id(on), saved_ids(venue, on))
  if on != 0 {
    expect venue.withdraw(on, entrant) fails :not_head
    expect not saved_ids(venue, on).has(id)
  } else if @withdrawings.first_where(made => made.entrant == entrant) is some(first) {
    expect venue.withdraw(on, entrant) fails :already_withdrawn(given)
      and id_of(:withdrawal(given)) == first.id
    expect not saved_ids(venue, on).has(id)
  } else {
    outcome = venue.withdraw(on, entrant)
    expect is_accepted(outcome, saved_ids(venue, on).has(id))
  }

  if saved_ids(venue, on).has(id) { @withdrawings.push(Withdrawing { id, seen, entrant }) }

  // No card that was signed is now unsigned.
  now = venue.devices[on].tablet else return
  cards_now = now.ledger.cards_at(now.ledger.vector())
  for card in was.ledger.cards_at(was.ledger.vector()) {
    if card.is_signed() { expect cards_now[card.judge] == card }
  }
}

// The judge mends each flaw that their tablet shows, and signs.
fn Model.finish_card(edit self, edit venue: Venue, on: Size, edit rng: random.Rng) {
  flaws = @card(saved_ids(venue, on), on).flaws
  for entrant in flaws.blanks + flaws.conflicts {
    @enter_score(edit venue, on, on, entrant, rng.between(-1, 3))
  }

  @sign(edit venue, on)
}

// Tries a new name, at all that the head judge's tablet holds, or held a few edits ago.
fn Model.certify(edit self, edit venue: Venue, edit rng: random.Rng) {
  name = "final{@sealed.size}"
  held = saved_ids(venue, 0)
  counted = held.first_items(max(held.size - rng.below(4), 0))
  cut = List.filled_by(judge_count, author => Size(counted.count(id => id.0 == author)))
  unsigned = @cards(counted).filter(card => not card.is_signed())
  saved_before = venue.devices[0].journal.size
  outcome = venue.seal(0, name, cut, certifies: true) catch refusal {
    expect not unsigned.is_empty()
    expect refusal is :unsigned(given) and card_lines_of(given) == unsigned
    expect venue.devices[0].journal.size == saved_before
    return
  }

  if outcome == :down { return }
  is_saved = venue.devices[0].journal.size > saved_before
  expect unsigned.is_empty() and is_accepted(outcome, is_saved)
  if not is_saved { return }
  @note_seal(name, counted)
  @certified_count += 1

  // There's no blank and no conflict, and each score is the one that its judge was shown.
  for judge in 0..judge_count {
    latest = @signings.last_where(signing => signing.id.0 == judge and counted.has(signing.id))
      else panic("a judge hasn't signed")
    for line in @sealed[name] {
      expect line.points[judge].size == 1
      expect latest.shown.any(
        was => was.entrant == line.entrant and was.points[judge] == line.points[judge]
      )
    }
  }
}

fn Model.note_seal(edit self, name: Str, counted: [Id]) {
  @sealed[name] = @ranking(counted)
  @sealed_cards[name] = @cards(counted)
}

// Tries a cut that some edit had seen, with one count perhaps changed.
fn Model.seal(edit self, edit venue: Venue, name: Str, edit rng: random.Rng) {
  near = rng.choice(@entries) else return
  var cut = List.filled_by(judge_count, author => Size(near.seen.count(id => id.0 == author)))
  if rng.chance(0.7) { cut[rng.below(judge_count)] = rng.below(6) }

  counted = ids_in(cut)
  held = saved_ids(venue, 0)
  absent = counted.filter(id => not held.has(id))
  outside = counted
    .filter(id => held.has(id))
    .flat_map(id => @seen_by(id).filter(seen => not counted.has(seen)))
  is_allowed = absent.is_empty() and outside.is_empty() and not @sealed.has(name)
  saved_before = venue.devices[0].journal.size
  outcome = venue.seal(0, name, cut) catch refusal {
    if refusal is :incomplete(gaps) {
      expect not is_allowed and ids_named_by(gaps) == (Set.of(absent), Set.of(outside))
    } else {
      expect refusal is :name_taken(_) and @sealed.has(name)
    }

    expect venue.devices[0].journal.size == saved_before
    return
  }

  is_saved = venue.devices[0].journal.size > saved_before
  expect outcome == :down or (is_allowed and is_accepted(outcome, is_saved))
  if is_saved { @note_seal(name, counted) }
}

// The edits that are said to be absent, and those that are said to be outside the cut.
fn ids_named_by(gaps: [Gap]) -> (Set<Id>, Set<Id>) {
  var absent = Set<Id>(), outside = Set<Id>()
  for gap in gaps {
    match gap {
      :absent(span) => for at in span.start..span.end { absent.add((span.author, at + 1)) }
      :outside(_, span) => for at in span.start..span.end { outside.add((span.author, at + 1)) }
    }
  }

  (absent, outside)
}

fn Model.check(self, venue: Venue, on: Size) {
  running = venue.devices[on].tablet else return
  held = running.ledger
  expect lines_of(held.ranking_at(held.vector())) == @ranking(saved_ids(venue, on))
  expect card_lines_of(held.cards_at(held.vector())) == @cards(saved_ids(venue, on))
  for seal in held.seals {
    expect held.sealed_ranking(seal.name).map(rows => lines_of(rows)) == @sealed.get(seal.name)
    expect card_lines_of(held.cards_at(seal.cut)) == @sealed_cards[seal.name]
  }
}

test "tablets match the model through losses, splits and crashes" (seed: Int) {
  var rng = random.stream(seed, 1), model = Model {}
  var venue = Venue.new(judge_count, entrant_count, seed)
  venue.set_conditions(Conditions { loss: rng.below(60), repeat: 30, max_delay: 6 })
  for _ in 0..100 {
    on = rng.below(judge_count)
    match rng.below(16) {
      0..=3 => model.enter_any_score(edit venue, on, edit rng)
      4..=5 => model.seal(edit venue, "round{rng.below(8)}", edit rng)
      6 => venue.split([on, rng.below(judge_count)])
      7..=8 => venue.join([on])
      9 => venue.crash_in_next_save(on, rng.below(3))
      10..=11 => if not venue.is_up(on) or rng.chance(0.3) { venue.restart(on) }
      else => venue.tick()
    }

    model.check(venue, on)
  }

  model.check_all_arrive(edit venue)
}

fn Model.check_all_arrive(self, edit venue: Venue) {
  for on in 0..judge_count {
    venue.join([on])
    venue.restart(on)
  }

  expect venue.sync(10_000)
  for on in 0..judge_count {
    expect saved_ids(venue, on).sorted() == @ids().sorted()
    expect venue.devices[on].tablet?.ledger.seals.size == @sealed.size
    @check(venue, on)
  }
}

fn check_signing(seed: Int, withdraws: Bool = false) -> Model {
  var rng = random.stream(seed, 1), model = Model {}
  var venue = Venue.new(judge_count, entrant_count, seed)
  venue.set_conditions(Conditions { loss: rng.below(40), repeat: 30, max_delay: 3 })
  for _ in 0..150 {
    on = rng.below(judge_count)
    match rng.below(if withdraws { 37 } else { 36 }) {
      0..=1 => model.enter_any_score(edit venue, on, edit rng)
      2 => model.sign(edit venue, on)
      3..=9 => model.finish_card(edit venue, on, edit rng)
      10..=13 => model.certify(edit venue, edit rng)
      14 => model.seal(edit venue, "round{rng.below(8)}", edit rng)
      15 => venue.split([on, rng.below(judge_count)])
      16..=20 => venue.join([on])
      21 => venue.crash_in_next_save(on, rng.below(3))
      22..=25 => if not venue.is_up(on) or rng.chance(0.3) { venue.restart(on) }
      36 => model.withdraw(
        edit venue,
        if rng.chance(0.5) { 0 } else { on },
        rng.below(entrant_count),
      )
      else => venue.tick()
    }

    model.check(venue, on)
  }

  model.check_all_arrive(edit venue)
  model
}

test "signing and certifying match the model through losses, splits and crashes" (seed: Int) {
  set_time_limit(120s)
  _ = check_signing(seed)
}

test "that holds in contests with several certified results" {
  expect List.filled_by(10, seed => check_signing(seed).certified_count).sum() >= 5
}

test "withdrawing matches the model through losses, splits and crashes" (seed: Int) {
  set_time_limit(120s)
  _ = check_signing(seed, withdraws: true)
}

test "that holds in contests that are sealed before a withdrawal, and certified after it" {
  models = List.filled_by(20, seed => check_signing(seed, withdraws: true))
  mixed_count = models.count(model => {
    model.sealed.any((_, lines) => lines.size == entrant_count)
      and model.sealed.any(
        (name, lines) => name.starts_with("final") and 0 < lines.size < entrant_count
      )
  })

  expect mixed_count >= 3
}
