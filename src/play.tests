import random
import ./stress { Shape, script_of }

test "a seal's cards are printed the same on every tablet, after every step" (seed: Int) {
  made_up = stress.run(Shape { judges: 3, entrants: 2, steps: 120, has_signing: true }, seed)
  parsed = script_of(made_up)
  var contest = Contest.new(parsed.roster, seed), first_shown = Map<Text, List<Text>>()
  for step in parsed.steps {
    _ = contest.perform(step)
    for on in contest.venue.running() {
      for seal in copy contest.ledger_of(on).seals {
        lines =
          contest.perform(:cards(on, seal.name)).map(line => line.replace(" on j{on + 1},", ""))
        expect first_shown.get_or_insert(seal.name, lines) == lines
      }
    }
  }

  expect first_shown["final"].count(line => line.contains("signed with")) == 3
}

// The lines of the head judge's `log` that set a score or withdraw, and are numbered above the cut.
fn logged_outside(edit contest: Contest, cut: [Size]) -> List<Text> {
  var outside = List<(Int, Int, Text)>()
  for line in contest.perform(:log(head)) {
    [name, "sets" | "withdraws", ..] = line.words().list() else continue
    (tablet, some(digits)) = name.cut('#') else panic("an edit has a number")
    author = contest.roster.judges.find(tablet) else panic("an edit has an author")
    number = digits.to_int() else panic("an edit has a number")
    if number > cut[author] { outside.push((author, number, line.trim())) }
  }

  outside.sorted().map(((_, _, line)) => line)
}

// Plays a made-up contest to its certified result, and goes on with another's steps and some
// withdrawals, sealing or certifying that cut again and again. Returns the lines that named an
// edit.
fn check_left_out(seed: Int) -> List<Text> {
  shape = Shape { judges: 3, entrants: 3, steps: 80, has_signing: true }
  var contest = stress.run(shape, seed).contest, rng = random.stream(seed, 2), named = List<Text>()
  final = copy contest.ledger_of(head).seal_named("final") else panic("it ends certified")
  later = script_of(stress.run(shape, rng.below(1000)))
  for index, step in later.steps {
    _ = contest.perform(step)
    if rng.chance(0.03) { _ = contest.perform(:withdraw(head, rng.below(3))) }
    if rng.chance(0.7) { continue }

    (on, name) = (if rng.chance(0.8) { head } else { 1 }, "again{index / 2}")
    certifies = rng.chance(0.7)
    outside = logged_outside(edit contest, final.cut)
    lines = contest.perform(
      if certifies { :certify(on, name, final.cut) } else { :seal(on, name, final.cut) }
    )
    is_certified = certifies and lines[0].starts_with("j1 seals {name} at ")
    expect lines[1..] == if is_certified { outside.map(line => "  left out: {line}") } else { [] }
    named.extend(lines[1..])
  }

  named
}

test "a confirmed certify names just the score edits and withdrawals outside its cut" (seed: Int) {
  _ = check_left_out(seed)
}

test "that holds in contests that leave out both kinds, and edits from every tablet" {
  named = List.filled_by(5, seed => check_left_out(seed)).flat_map(lines => lines)
  expect ["withdraws", "sets", "j1#", "j2#", "j3#"].all(
    word => named.any(line => line.contains(word))
  )
}
