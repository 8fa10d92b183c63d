// When `certify` is refused, and what it says that its cut leaves out, through scripts.
import random
import server/scenarios
import ./edits { head }
import ./main { expect_script }
import ./play { Contest }
import ./stress { Shape, script_of }

test "certify waits for a signature that hasn't arrived" with scenarios {
  expect_script(
    [
      "judges hana bo",
      "entrants Ada Ben",
      "score hana Ada 8",
      "score hana Ben 7",
      "sign hana",
      "score bo Ben 6",
      "wait 20",
      "split bo",
      "score bo Ada 9",
      "sign bo",
      "wait 20",
      "certify hana final",
      "cards hana final",
      "join bo",
      "wait 20",
      "certify hana final",
      "wait 20",
      "show bo final",
      "cards bo final",
    ],
    [
      "hana#1 sets hana's score for Ada to 8, having seen hana=0 bo=0",
      "hana#2 sets hana's score for Ben to 7, having seen hana=1 bo=0",
      "hana#3 signs hana's card, having seen hana=2 bo=0",
      "bo#1 sets bo's score for Ben to 6, having seen hana=0 bo=0",
      "bo#2 sets bo's score for Ada to 9, having seen hana=3 bo=1",
      "bo#3 signs bo's card, having seen hana=3 bo=2",
      "hana refuses to seal final: not every card is signed",
      "  bo has not signed; no score for Ada",
      "hana holds no seal named final",
      "hana seals final at hana=3 bo=3",
      "final on bo, sealed at hana=3 bo=3",
      "  place  entrant  total  hana  bo",
      "      1  Ada         17     8   9",
      "      2  Ben         13     7   6",
      "cards for final on bo, sealed at hana=3 bo=3",
      "  hana signed with hana#3",
      "  bo signed with bo#3",
    ],
  )
}

test "certify gives seal's refusals first, and looks only at its cut" with scenarios {
  expect_script(
    [
      "judges hana bo",
      "entrants Ada",
      "score hana Ada 5",
      "sign hana",
      "score bo Ada 6",
      "wait 20",
      "sign bo",
      "certify bo final",
      "certify hana final hana=2 bo=2",
      "score bo Ada 8",
      "wait 20",
      "certify hana final hana=1 bo=2",
      "certify hana final hana=2 bo=1",
      "certify hana final",
      "certify hana final hana=2 bo=2",
      "seal hana final",
      "show hana final",
    ],
    [
      "hana#1 sets hana's score for Ada to 5, having seen hana=0 bo=0",
      "hana#2 signs hana's card, having seen hana=1 bo=0",
      "bo#1 sets bo's score for Ada to 6, having seen hana=0 bo=0",
      "bo#2 signs bo's card, having seen hana=2 bo=1",
      "bo refuses to seal final: only hana, the head judge, can seal",
      "hana refuses to seal final: it lacks bo#2",
      "bo#3 sets bo's score for Ada to 8, having seen hana=2 bo=2",
      "hana refuses to seal final: bo#2 depends on hana#2, outside the cut",
      "hana refuses to seal final: not every card is signed",
      "  bo has not signed",
      "hana refuses to seal final: not every card is signed",
      "  bo must sign again: bo#2 doesn't cover bo#3",
      "hana seals final at hana=2 bo=2",
      "  left out: bo#3 sets bo's score for Ada to 8, having seen hana=2 bo=2",
      "hana refuses to seal final: it's already sealed at hana=2 bo=2",
      "final on hana, sealed at hana=2 bo=2",
      "  place  entrant  total  hana  bo",
      "      1  Ada         11     5   6",
    ],
  )
}

test "certify names the withdrawal and the correction that its cut leaves out" with scenarios {
  expect_script(
    [
      "judges hana bo",
      "entrants Ada Ben",
      "score hana Ada 9",
      "score hana Ben 1",
      "sign hana",
      "score bo Ada 9",
      "score bo Ben 1",
      "sign bo",
      "wait 20",
      "score bo Ben 90",
      "sign bo",
      "wait 20",
      "withdraw hana Ada",
      "split bo",
      "score bo Ben 2",
      "certify hana final hana=3 bo=3",
      "seal hana plain hana=3 bo=3",
      "show hana final",
    ],
    [
      "hana#1 sets hana's score for Ada to 9, having seen hana=0 bo=0",
      "hana#2 sets hana's score for Ben to 1, having seen hana=1 bo=0",
      "hana#3 signs hana's card, having seen hana=2 bo=0",
      "bo#1 sets bo's score for Ada to 9, having seen hana=0 bo=0",
      "bo#2 sets bo's score for Ben to 1, having seen hana=0 bo=1",
      "bo#3 signs bo's card, having seen hana=0 bo=2",
      "bo#4 sets bo's score for Ben to 90, having seen hana=3 bo=3",
      "bo#5 signs bo's card, having seen hana=3 bo=4",
      "hana#4 withdraws Ada, having seen hana=3 bo=5",
      "bo#6 sets bo's score for Ben to 2, having seen hana=3 bo=5",
      "hana seals final at hana=3 bo=3",
      "  left out: hana#4 withdraws Ada, having seen hana=3 bo=5",
      "  left out: bo#4 sets bo's score for Ben to 90, having seen hana=3 bo=3",
      "hana seals plain at hana=3 bo=3",
      "final on hana, sealed at hana=3 bo=3",
      "  place  entrant  total  hana  bo",
      "      1  Ada         18     9   9",
      "      2  Ben          2     1   1",
    ],
  )
}

test "only a confirmed certify names them, even if they change nothing" with scenarios {
  expect_script(
    [
      "judges hana",
      "entrants Ada Ben",
      "withdraw hana Ben",
      "score hana Ada 5",
      "sign hana",
      "sign hana",
      "certify hana a hana=3",
      "score hana Ben 7",
      "score hana Ada 6",
      "score hana Ada 5",
      "certify hana b hana=4",
      "certify hana b hana=4",
      "crash hana saving 1",
      "certify hana c hana=4",
    ],
    [
      "hana#1 withdraws Ben, having seen hana=0",
      "hana#2 sets hana's score for Ada to 5, having seen hana=1",
      "hana#3 signs hana's card, having seen hana=2",
      "hana#4 signs hana's card, having seen hana=3",
      "hana seals a at hana=3",
      "hana#5 sets hana's score for Ben to 7, having seen hana=4",
      "hana#6 sets hana's score for Ada to 6, having seen hana=5",
      "hana#7 sets hana's score for Ada to 5, having seen hana=6",
      "hana seals b at hana=4",
      "  left out: hana#5 sets hana's score for Ben to 7, having seen hana=4",
      "  left out: hana#6 sets hana's score for Ada to 6, having seen hana=5",
      "  left out: hana#7 sets hana's score for Ada to 5, having seen hana=6",
      "hana refuses to seal b: it's already sealed at hana=4",
      "hana crashes before confirming c",
    ],
  )
}

// The lines of the head judge's `log` that set a score or withdraw, and are numbered above the cut.
fn logged_outside(edit contest: Contest, cut: [Size]) -> List<Text> {
  var outside = List<(Int, Int, Text)>()
  for line in contest.perform(:log(head)) {
    [name, "sets" | "withdraws", ..] = line.words().list() else continue
    (tablet, some(digits)) = name.cut('#') else panic("an edit has a number")
    author = contest.roster.judges.find(tablet) else panic("an edit has an author")
    number = digits.to_int() else panic("an edit has a number")
    if number > cut[author] { outside.push((author, number, line.trim())) }
  }

  outside.sorted().map(((_, _, line)) => line)
}

// Plays a made-up contest to its certified result, and goes on with another's steps and some
// withdrawals, sealing or certifying that cut again and again. Returns the lines that named an
// edit.
fn check_left_out(seed: Int) -> List<Text> {
  shape = Shape { judges: 3, entrants: 3, steps: 80, has_signing: true }
  var contest = stress.run(shape, seed).contest, rng = random.stream(seed, 2), named = List<Text>()
  final = copy contest.ledger_of(head).seal_named("final") else panic("it ends certified")
  later = script_of(stress.run(shape, rng.below(1000)))
  for index, step in later.steps {
    _ = contest.perform(step)
    if rng.chance(0.03) { _ = contest.perform(:withdraw(head, rng.below(3))) }
    if rng.chance(0.7) { continue }

    (on, name) = (if rng.chance(0.8) { head } else { 1 }, "again{index / 2}")
    certifies = rng.chance(0.7)
    outside = logged_outside(edit contest, final.cut)
    lines = contest.perform(
      if certifies { :certify(on, name, final.cut) } else { :seal(on, name, final.cut) }
    )
    is_certified = certifies and lines[0].starts_with("j1 seals {name} at ")
    expect lines[1..] == if is_certified { outside.map(line => "  left out: {line}") } else { [] }
    named.extend(lines[1..])
  }

  named
}

test "a confirmed certify names just the score edits and withdrawals outside its cut" (seed: Int) {
  _ = check_left_out(seed)
}

test "that holds in contests that leave out both kinds, and edits from every tablet" {
  named = List.filled_by(5, seed => check_left_out(seed)).flat_map(lines => lines)
  expect ["withdraws", "sets", "j1#", "j2#", "j3#"].all(
    word => named.any(line => line.contains(word))
  )
}
