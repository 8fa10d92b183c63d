// Compares the tablets with a slow model that's written from the spec's words. The model never
// reads an edit's vector: it notes which edits were on the author's disk at the time.
import random
import ./network { Conditions }
import ./ranking { Ranking }
import ./venue { Venue }

const judge_count = 4
const entrant_count = 3

// An author, and a number that starts at 1.
type Id = (Int, Int)

data Entry { id: Id, seen: List<Id>, judge: Int, entrant: Int, points: Int }

// Each judge's points, with the winner first and then the losers from lowest to highest.
data Line { place: Int, entrant: Int, total: i128, points: List<List<Int>> }

type Model { entries: List<Entry> = [], sealed: Map<Text, List<Line>> = Map() }

fn saved_ids(venue: Venue, on: Size) -> List<Id> {
  var ids = List<Id>()
  for record in venue.devices[on].journal {
    if record is :edited(change) {
      author = Int(change.author())
      ids.push((author, 1 + ids.count(id => id.0 == author)))
    }
  }

  ids
}

fn ids_in(cut: [Size]) -> List<Id> {
  var ids = List<Id>()
  for author, count in cut {
    for number in 1..=count { ids.push((author, number)) }
  }

  ids
}

fn Model.points(self, counted: [Id], judge: Int, entrant: Int) -> List<Int> {
  rivals = @entries.filter(e => counted.has(e.id) and e.judge == judge and e.entrant == entrant)
  standing = rivals.filter(entry => not rivals.any(rival => rival.seen.has(entry.id)))
  for author in [0, judge, 1, 2, 3] {
    winner = standing.first_where(entry => entry.id.0 == author) else continue
    losers = standing.filter(entry => entry.id != winner.id)
    return [winner.points] + losers.map(entry => entry.points).sorted()
  }

  expect rivals.is_empty()
  []
}

fn Model.ranking(self, counted: [Id]) -> List<Line> {
  var lines = List.filled_by(entrant_count, entrant => {
    points = List.filled_by(judge_count, judge => @points(counted, judge, entrant))
    Line { place: 0, entrant, total: points.sum(values => values.first() else 0), points }
  })

  lines.sort_by(line => (-line.total, line.entrant))
  for i in 0..lines.size {
    is_tied = i > 0 and lines[i].total == lines[i - 1].total
    lines[i].place = if is_tied { lines[i - 1].place } else { i + 1 }
  }

  lines
}

fn lines_of(ranking: Ranking) -> List<Line> {
  ranking.map(row => {
    points = row.tally.scores.map(entered => {
      score = entered else return List<Int>()
      [score.winner.points] + score.losers.map(loser => loser.points).sorted()
    })

    Line { place: row.place, entrant: row.tally.entrant, total: row.tally.total, points }
  })
}

fn Model.enter_score(edit self, edit venue: Venue, on: Size, edit rng: random.Rng) {
  seen = saved_ids(venue, on)
  id = (Int(on), 1 + @entries.count(entry => entry.id.0 == on))
  judge = rng.below(judge_count)
  entrant = rng.below(entrant_count)
  points = rng.between(-1, 3)
  outcome = venue.enter_score(on, judge, entrant, points)
  is_saved = saved_ids(venue, on).has(id)
  if outcome is :confirmed(_) { expect is_saved }
  if is_saved { @entries.push(Entry { id, seen, judge, entrant, points }) }
}

// Tries a cut that some edit had seen, with one count perhaps changed.
fn Model.seal(edit self, edit venue: Venue, name: Str, edit rng: random.Rng) {
  near = rng.choice(@entries) else return
  var cut = List.filled_by(judge_count, author => Size(near.seen.count(id => id.0 == author)))
  if rng.chance(0.7) { cut[rng.below(judge_count)] = rng.below(6) }

  counted = ids_in(cut)
  held = saved_ids(venue, 0)
  absent = counted.filter(id => not held.has(id))
  outside = @entries
    .filter(entry => counted.has(entry.id) and held.has(entry.id))
    .flat_map(entry => entry.seen.filter(id => not counted.has(id)))
  is_allowed = absent.is_empty() and outside.is_empty() and not @sealed.has(name)
  saved_before = venue.devices[0].journal.size
  match venue.seal(0, name, cut) {
    :confirmed(_) => expect is_allowed and venue.devices[0].journal.size > saved_before
    :crashed => expect is_allowed
    :down => {}
    :flawed(_) => panic("only a signature is refused for its flaws")
    :refused(:incomplete(gaps)) => {
      var named_absent = Set<Id>(), named_outside = Set<Id>()
      for gap in gaps {
        match gap {
          :absent(span) => for at in span.start..span.end {
            named_absent.add((span.author, at + 1))
          }
          :outside(_, span) => for at in span.start..span.end {
            named_outside.add((span.author, at + 1))
          }
        }
      }

      expect not is_allowed and named_absent == Set.of(absent) and named_outside == Set.of(outside)
    }
    :refused(why) => expect why is :name_taken(_) and @sealed.has(name)
  }

  if venue.devices[0].journal.size > saved_before { @sealed[name] = @ranking(counted) }
}

fn Model.check(self, venue: Venue, on: Size) {
  running = venue.devices[on].tablet else return
  held = running.ledger
  expect lines_of(held.ranking_at(held.vector())) == @ranking(saved_ids(venue, on))
  for seal in held.seals {
    expect held.sealed_ranking(seal.name).map(rows => lines_of(rows)) == @sealed.get(seal.name)
  }
}

test "tablets match the model through losses, splits and crashes" (seed: Int) {
  var rng = random.stream(seed, 1), model = Model {}
  var venue = Venue.new(judge_count, entrant_count, seed)
  venue.set_conditions(Conditions { loss: rng.below(60), repeat: 30, max_delay: 6 })
  for _ in 0..100 {
    on = rng.below(judge_count)
    match rng.below(16) {
      0..=3 => model.enter_score(edit venue, on, edit rng)
      4..=5 => model.seal(edit venue, "round{rng.below(8)}", edit rng)
      6 => venue.split([on, rng.below(judge_count)])
      7..=8 => venue.join([on])
      9 => venue.crash_in_next_save(on, rng.below(3))
      10..=11 => if not venue.is_up(on) or rng.chance(0.3) { venue.restart(on) }
      else => venue.tick()
    }

    model.check(venue, on)
  }

  for on in 0..judge_count {
    venue.join([on])
    venue.restart(on)
  }

  expect venue.sync(10_000)
  for on in 0..judge_count {
    expect saved_ids(venue, on).sorted() == model.entries.map(entry => entry.id).sorted()
    expect venue.devices[on].tablet?.ledger.seals.size == model.sealed.size
    model.check(venue, on)
  }
}
