import ./edits { score_edit }
import ./script { Script }

type Few = Count where it <= 5

// The run's roster and steps, as `play` would read them.
pub fn script_of(played: Run) -> Script {
  script.parse(played.script.join("\n")) catch _ { panic("made a bad script") }
}

// Plays the script, and returns the contest with all that it said.
fn replay(parsed: Script, seed: Int) -> (Contest, Text) {
  var contest = Contest.new(parsed.roster, seed), transcript = ""
  for step in parsed.steps { transcript.add(contest.perform(step).join("\n")) }
  (contest, transcript)
}

test "no random run breaks a rule" (judges: Few, entrants: Few, steps: u8, seed: Int) {
  expect run(Shape { judges, entrants, steps }, seed).breach is none
}

test "a quick run plays the same contest" (judges: Few, entrants: Few, seed: Int) {
  shape = Shape { judges, entrants, steps: 1000 }
  (full, quick) = (run(shape, seed), run(Shape { ..shape, is_quick: true }, seed))
  expect quick.script == full.script and quick.summary() == full.summary()
}

test "a run's script repeats it, and meets each kind of trouble" {
  played = run(Shape { judges: 4, entrants: 3, steps: 600 }, 1)
  (again, transcript) = replay(script_of(played), 1)
  expect again.venue.network.traffic == played.contest.venue.network.traffic
  expect again.ledger_of(head).logs == played.contest.ledger_of(head).logs
  expect again.ledger_of(head).seals == played.contest.ledger_of(head).seals
  expect again.ledger_of(head).entrant_count == played.contest.ledger_of(head).entrant_count

  troubles = [
    "lacks", "depends on", "already sealed", "wins over", "before confirming", "while saving",
  ]
  for trouble in troubles { expect transcript.contains(trouble) }
}

test "no run with signing breaks a rule, and each ends with a certified result" (
  judges: Few,
  entrants: Few,
  steps: u8,
  seed: Int,
) {
  shape = Shape { judges, entrants, steps, has_signing: true }
  played = run(shape, seed)
  expect played.breach is none
  expect played.contest.ledger_of(judges - 1).seal_named("final") is not none
  expect run(Shape { ..shape, is_quick: true }, seed).script == played.script
}

test "a run with signing certifies amid its faults, and meets each kind of refusal" {
  played = run(Shape { judges: 4, entrants: 3, steps: 600, has_signing: true }, 1)
  (again, transcript) = replay(script_of(played), 1)
  expect again.ledger_of(head).logs == played.contest.ledger_of(head).logs
  expect again.ledger_of(head).seals == played.contest.ledger_of(head).seals

  events = ["-certified at", "refuses to sign", "has not signed", "confirming the signature"]
  for event in events { expect transcript.contains(event) }
}

// An onlooker who has seen tablet `on` of three hold a first edit by `author` that no run makes.
fn misled_onlooker(on: TabletId, author: TabletId) -> Audit {
  var held = Ledger.new(3, 1), onlooker = Audit.new()
  expect held.add_edit(score_edit(author, [0, 0, 0], -1, judge: 0))
  onlooker.observe(on, held) catch _ { panic("there's nothing to contradict yet") }
  onlooker
}

test "a run stops at the very step that contradicts the onlooker" {
  author = each(0, 1, 2)
  shape = Shape { judges: 3, entrants: 1, steps: 200, is_quick: each(false, true) }
  seed = each(1, 2, 3)
  whole = run(shape, seed).script
  at = whole.find_where(line => line.starts_with("score j{author + 1} ")) else panic("no score")

  stopped = run(shape, seed, misled_onlooker(on: 3, author))
  expect stopped.breach == :edit_differs and stopped.script == whole[..at + 1]
  expect stopped.summary()
    == "BROKEN at line {at + 1}: two different edits have the same author and number"
}

test "a run ends by looking at every tablet, and checking that everything arrived" {
  shape = Shape { judges: 3, entrants: 1, steps: 0, is_quick: each(false, true) }
  expect run(shape, 1, misled_onlooker(on: each(0, 1, 2), author: 0)).breach == :forgot
  expect run(shape, 1, misled_onlooker(on: 3, author: 0)).breach == :left_behind
}

// An onlooker who has seen all that every tablet holds.
fn onlooker_of(contest: Contest) -> Audit {
  var onlooker = Audit.new()
  for on in 0..contest.roster.judges.size {
    onlooker.observe(on, contest.ledger_of(on)) catch _ { panic("the tablets broke a rule") }
  }

  onlooker
}

// The same contest, except that its first score has other points.
fn with_first_score_altered(played: Run, seed: Int) -> Contest {
  var parsed = script_of(played)
  first = parsed.steps.find_where(step => step is :score(..)) else panic("no score")
  if edit parsed.steps[first] is :score(_, _, _, points) { points += 1 }
  replay(parsed, seed).0
}

test "an old edit that's altered in a long run is noticed before a second step can put it back" {
  set_time_limit(120s)
  shape = Shape { judges: 4, entrants: 5, steps: 3000 }
  honest = run(shape, 1)
  expect honest.breach is none and honest.contest.ledger_of(head).vector().sum() > 300

  var onlooker = onlooker_of(honest.contest)
  var altered = Run.new([], with_first_score_altered(honest, 1))
  expect altered.play_out(Shape { ..shape, steps: 2 }, 1, edit onlooker) fails :edit_differs
  expect altered.script.size == 2  // The network's conditions, and one step.
}

// Three judges have taken turns to give these points, the head judge has sealed her first `cut`
// edits, and every tablet holds it all.
fn synced_contest(points: [Int], cut: Size) -> Contest {
  var contest = Contest.new(Roster { judges: ["j1", "j2", "j3"], entrants: ["e1"] }, 1)
  for at, value in points { _ = contest.perform(:score(at % 3, at % 3, 0, value)) }
  _ = contest.perform(:seal(head, "final", [cut, 0, 0]))
  _ = contest.perform(:sync(100))
  contest
}

type Alteration = old_edit | old_seal

// A run whose tablets hold up to 1,500 edits, and an onlooker who saw one record as it was before.
fn altered_run(alteration: Alteration, seed: Int) -> (Run, Audit, Breach) {
  var rng = random.stream(seed, 2), points = List.filled(rng.between(1, 1500), 5)
  onlooker = onlooker_of(synced_contest(points, cut: 1))
  if alteration == :old_seal {
    return (Run.new([], synced_contest(points, cut: 0)), onlooker, :ranking_differs)
  }

  points[rng.below(points.size)] += 1
  (Run.new([], synced_contest(points, cut: 1)), onlooker, :edit_differs)
}

test "any altered record is noticed after one step, however much the tablet holds" (seed: Int) {
  var (altered, onlooker, breach) = altered_run(each(Alteration.all), seed)
  shape = Shape { judges: 3, entrants: 1, steps: 20 }
  expect altered.play_out(shape, seed, edit onlooker) fails found and found == breach

  // A tablet that's down can't be audited, so only a crash can put that off.
  steps = altered.script[1..]
  expect steps.size == 1 or steps[0].starts_with("crash")
}

test "a run ends by noticing any altered record, with or without --quick" (seed: Int) {
  var (altered, onlooker, breach) = altered_run(each(Alteration.all), seed)
  shape = Shape { judges: 3, entrants: 1, steps: 0, is_quick: each(false, true) }
  expect altered.play_out(shape, seed, edit onlooker) fails found and found == breach
}

test "a long run ends by noticing an old edit that's altered, with or without --quick" {
  set_time_limit(120s)
  shape = Shape { judges: 4, entrants: 5, steps: 3000, is_quick: each(false, true) }
  honest = run(shape, 1)
  var onlooker = onlooker_of(honest.contest)
  var altered = Run.new([], with_first_score_altered(honest, 1))
  expect altered.play_out(Shape { ..shape, steps: 0 }, 1, edit onlooker) fails :edit_differs
}
