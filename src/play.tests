import random
import ./stress { Shape, script_of }

// What `show` should print for a seal, whichever tablet it's on.
data Shown { cut: Text, body: List<Text> }

// Returns how many names were sealed.
fn check_shows(seed: Int) -> Int {
  made_up = stress.run(Shape { judges: 3, entrants: 2, steps: 120 }, seed)
  parsed = script_of(made_up)
  var contest = Contest.new(parsed.roster, seed), first_shown = Map<Text, Shown>()
  var has_shown = Set<(TabletId, Text)>()
  for step in parsed.steps {
    _ = contest.perform(step)
    if step is :seal(_, name, some(cut)) and not first_shown.has(name) {
      // The head judge's journal says whether it was sealed, even if the tablet then crashed.
      if contest.venue.devices[0].journal.last() is some(:sealed(made)) and made.name == name {
        first_shown[name] = Shown { cut: "j1={cut[0]} j2={cut[1]} j3={cut[2]}", body: [] }
      }
    }

    for on in contest.running() {
      for name in first_shown.keys() {
        lines = contest.perform(:show(on, name))
        if lines == ["j{on + 1} holds no seal named {name}"] {
          expect not has_shown.has((on, name))
          continue
        }

        has_shown.add((on, name))
        edit first = first_shown[name]
        if first.body.is_empty() { first.body = lines[1..] }
        expect lines == ["{name} on j{on + 1}, sealed at {first.cut}"] + first.body
      }
    }
  }

  expect has_shown.size == 3 * first_shown.size
  first_shown.size
}

test "a seal is printed the same on every tablet, after every step" (seed: Int) {
  _ = check_shows(seed)
}

test "that holds in a contest with several seals" { expect check_shows(1) >= 3 }

test "a seal's cards are printed the same on every tablet, after every step" (seed: Int) {
  made_up = stress.run(Shape { judges: 3, entrants: 2, steps: 120, has_signing: true }, seed)
  parsed = script_of(made_up)
  var contest = Contest.new(parsed.roster, seed), first_shown = Map<Text, List<Text>>()
  for step in parsed.steps {
    _ = contest.perform(step)
    for on in contest.running() {
      for seal in copy contest.ledger_of(on).seals {
        lines =
          contest.perform(:cards(on, seal.name)).map(line => line.replace(" on j{on + 1},", ""))
        expect first_shown.get_or_insert(seal.name, lines) == lines
      }
    }
  }

  expect first_shown["final"].count(line => line.contains("signed with")) == 3
}

// Plays a made-up contest with syncs of every length among its steps. Returns how many tablets that
// "in sync" didn't name were compared with the head judge's.
fn check_syncs(seed: Int) -> Int {
  made_up = stress.run(Shape { judges: 4, entrants: 2, steps: 120 }, seed)
  parsed = script_of(made_up)
  var contest = Contest.new(parsed.roster, seed), rng = random.stream(seed, 2), compared = 0

  // For each tablet, the split that it's in, if any.
  var splits = List.filled(4, -1)
  for index, step in parsed.steps {
    _ = contest.perform(step)
    if step is :split(tablets) {
      for on in tablets { splits[on] = index }
    }

    if step is :join(tablets) {
      for on in tablets { splits[on] = -1 }
    }

    if rng.chance(0.7) { continue }

    lines = contest.perform(:sync(rng.below(30))).filter(line => not line.ends_with("saving"))
    logs = List.filled_by(4, on => contest.perform(:log(on)))
    var left_out = List<Text>()
    for on, log in logs {
      is_named = lines.any(line => line.starts_with("  j{on + 1} "))
      if lines[0].starts_with("in sync") and not is_named and logs[0] != ["j1 is down"] {
        expect log[0].cut(' ').1 == logs[0][0].cut(' ').1 and log[1..] == logs[0][1..]
        if on != 0 { compared += 1 }
      }

      if log == ["j{on + 1} is down"] {
        left_out.push("  j{on + 1} is down")
      } else if splits[on] != splits[0] {
        left_out.push("  j{on + 1} is out of contact with j1")
      }
    }

    expect lines[1..] == left_out
  }

  compared
}

test "sync names just those left out, and the rest hold what the head judge's does" (seed: Int) {
  _ = check_syncs(seed)
}

test "that holds in a contest that's often in sync" { expect check_syncs(1) >= 20 }

// The lines of the head judge's `log` that set a score or withdraw, and are numbered above the cut.
fn logged_outside(edit contest: Contest, cut: [Size]) -> List<Text> {
  var outside = List<(Int, Int, Text)>()
  for line in contest.perform(:log(head)) {
    [name, "sets" | "withdraws", ..] = line.words().list() else continue
    (tablet, some(digits)) = name.cut('#') else panic("an edit has a number")
    author = contest.roster.judges.find(tablet) else panic("an edit has an author")
    number = digits.to_int() else panic("an edit has a number")
    if number > cut[author] { outside.push((author, number, line.trim())) }
  }

  outside.sorted().map(((_, _, line)) => line)
}

// Plays a made-up contest to its certified result, and goes on with another's steps and some
// withdrawals, sealing or certifying that cut again and again. Returns the lines that named an
// edit.
fn check_left_out(seed: Int) -> List<Text> {
  shape = Shape { judges: 3, entrants: 3, steps: 80, has_signing: true }
  var contest = stress.run(shape, seed).contest, rng = random.stream(seed, 2), named = List<Text>()
  final = copy contest.ledger_of(head).seal_named("final") else panic("it ends certified")
  later = script_of(stress.run(shape, rng.below(1000)))
  for index, step in later.steps {
    _ = contest.perform(step)
    if rng.chance(0.03) { _ = contest.perform(:withdraw(head, rng.below(3))) }
    if rng.chance(0.7) { continue }

    (on, name) = (if rng.chance(0.8) { head } else { 1 }, "again{index / 2}")
    certifies = rng.chance(0.7)
    outside = logged_outside(edit contest, final.cut)
    lines = contest.perform(
      if certifies { :certify(on, name, final.cut) } else { :seal(on, name, final.cut) }
    )
    is_certified = certifies and lines[0].starts_with("j1 seals {name} at ")
    expect lines[1..] == if is_certified { outside.map(line => "  left out: {line}") } else { [] }
    named.extend(lines[1..])
  }

  named
}

test "a confirmed certify names just the score edits and withdrawals outside its cut" (seed: Int) {
  _ = check_left_out(seed)
}

test "that holds in contests that leave out both kinds, and edits from every tablet" {
  named = List.filled_by(5, seed => check_left_out(seed)).flat_map(lines => lines)
  expect ["withdraws", "sets", "j1#", "j2#", "j3#"].all(
    word => named.any(line => line.contains(word))
  )
}
