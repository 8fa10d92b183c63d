// What `sign` and `cards` do and say, through scripts.
import server/scenarios
import ./main { expect_mistake, expect_script }
import ./play { Contest }
import ./stress { Shape, script_of }

test "a judge can sign only a card with no blank and no conflict" with scenarios {
  expect_script(
    [
      "judges hana bo",
      "entrants Cleo Ben Ada",
      "score bo Ben 9",
      "score hana Ben 9 for bo",
      "wait 20",
      "sign bo",
      "score bo Ada 0",
      "score bo Ben 9",
      "sign bo",
      "score bo Cleo 5",
      "sign bo",
      "sign bo",
    ],
    [
      "bo#1 sets bo's score for Ben to 9, having seen hana=0 bo=0",
      "hana#1 sets bo's score for Ben to 9, having seen hana=0 bo=0",
      "bo refuses to sign: no score for Cleo, Ada; conflict over Ben",
      "bo#2 sets bo's score for Ada to 0, having seen hana=1 bo=1",
      "bo#3 sets bo's score for Ben to 9, having seen hana=1 bo=2",
      "bo refuses to sign: no score for Cleo",
      "bo#4 sets bo's score for Cleo to 5, having seen hana=1 bo=3",
      "bo#5 signs bo's card, having seen hana=1 bo=4",
      "bo#6 signs bo's card, having seen hana=1 bo=5",
    ],
  )
}

test "nobody can sign for another judge" with scenarios {
  lines = ["judges hana bo", "entrants Ada", "score hana Ada 5 for bo", "sign hana for bo\n"]
  expect_mistake(lines, 4, "expected sign TABLET")
}

test "a signature that was saved just before a crash still counts" with scenarios {
  expect_script(
    [
      "judges hana bo",
      "entrants Ada",
      "score bo Ada 6",
      "crash bo saving 0",
      "sign bo",
      "sign bo",
      "cards bo",
      "certify bo final",
      "restart bo",
      "crash bo saving 1",
      "sign bo",
      "restart bo",
      "sign bo",
      "wait 20",
      "log hana",
      "cards hana",
    ],
    [
      "bo#1 sets bo's score for Ada to 6, having seen hana=0 bo=0",
      "bo crashes before confirming the signature",
      "bo is down",
      "bo is down",
      "bo is down",
      "bo restarts from 1 record",
      "bo crashes before confirming the signature",
      "bo restarts from 2 records",
      "bo#3 signs bo's card, having seen hana=0 bo=2",
      "hana holds 3 edits and 0 seals",
      "  bo#1 sets bo's score for Ada to 6, having seen hana=0 bo=0",
      "  bo#2 signs bo's card, having seen hana=0 bo=1",
      "  bo#3 signs bo's card, having seen hana=0 bo=2",
      "cards on hana, not sealed, at hana=0 bo=3",
      "  hana has not signed; no score for Ada",
      "  bo signed with bo#3",
    ],
  )
}

test "cards goes by each judge's latest signature in the cut" with scenarios {
  expect_script(
    [
      "judges hana bo cy",
      "entrants Ada",
      "score hana Ada 1",
      "sign hana",
      "score bo Ada 2",
      "sign bo",
      "score hana Ada 3 for bo",
      "score bo Ada 4",
      "wait 20",
      "cards cy heat",
      "seal hana heat",
      "score bo Ada 5",
      "sign bo",
      "wait 20",
      "cards cy",
      "cards cy heat",
      "crash cy",
      "cards cy",
    ],
    [
      "hana#1 sets hana's score for Ada to 1, having seen hana=0 bo=0 cy=0",
      "hana#2 signs hana's card, having seen hana=1 bo=0 cy=0",
      "bo#1 sets bo's score for Ada to 2, having seen hana=0 bo=0 cy=0",
      "bo#2 signs bo's card, having seen hana=0 bo=1 cy=0",
      "hana#3 sets bo's score for Ada to 3, having seen hana=2 bo=0 cy=0",
      "bo#3 sets bo's score for Ada to 4, having seen hana=0 bo=2 cy=0",
      "cy holds no seal named heat",
      "hana seals heat at hana=3 bo=3 cy=0",
      "bo#4 sets bo's score for Ada to 5, having seen hana=3 bo=3 cy=0",
      "bo#5 signs bo's card, having seen hana=3 bo=4 cy=0",
      "cards on cy, not sealed, at hana=3 bo=5 cy=0",
      "  hana signed with hana#2",
      "  bo signed with bo#5",
      "  cy has not signed; no score for Ada",
      "cards for heat on cy, sealed at hana=3 bo=3 cy=0",
      "  hana signed with hana#2",
      "  bo must sign again: bo#2 doesn't cover hana#3, bo#3; conflict over Ada",
      "  cy has not signed; no score for Ada",
      "cy is down",
    ],
  )
}

test "each uncovered edit is named, even if it lost or changed nothing" with scenarios {
  expect_script(
    [
      "judges hana bo cy",
      "entrants Ada",
      "score cy Ada 4 for bo",
      "score cy Ada 6 for bo",
      "score bo Ada 6",
      "sign bo",
      "score hana Ada 5",
      "wait 20",
      "cards cy",
      "sign hana",
      "score bo Ada 6",
      "wait 20",
      "score hana Ada 6 for bo",
      "certify hana final",
    ],
    [
      "cy#1 sets bo's score for Ada to 4, having seen hana=0 bo=0 cy=0",
      "cy#2 sets bo's score for Ada to 6, having seen hana=0 bo=0 cy=1",
      "bo#1 sets bo's score for Ada to 6, having seen hana=0 bo=0 cy=0",
      "bo#2 signs bo's card, having seen hana=0 bo=1 cy=0",
      "hana#1 sets hana's score for Ada to 5, having seen hana=0 bo=0 cy=0",
      "cards on cy, not sealed, at hana=1 bo=2 cy=2",
      "  hana has not signed",
      "  bo must sign again: bo#2 doesn't cover cy#1, cy#2; conflict over Ada",
      "  cy has not signed; no score for Ada",
      "hana#2 signs hana's card, having seen hana=1 bo=2 cy=2",
      "bo#3 sets bo's score for Ada to 6, having seen hana=1 bo=2 cy=2",
      "hana#3 sets bo's score for Ada to 6, having seen hana=2 bo=3 cy=2",
      "hana refuses to seal final: not every card is signed",
      "  bo must sign again: bo#2 doesn't cover hana#3, bo#3, cy#1, cy#2",
      "  cy has not signed; no score for Ada",
    ],
  )
}

test "a plain seal needs no signatures, and has cards like any other" with scenarios {
  expect_script(
    [
      "judges hana bo",
      "entrants Cleo Ben Ada",
      "score bo Ben 9",
      "score hana Ben 7 for bo",
      "wait 20",
      "sign bo",
      "score bo Ada 0",
      "score hana Cleo 5 for bo",
      "wait 20",
      "sign bo",
      "score bo Ben 9",
      "sign bo",
      "wait 20",
      "certify hana final",
      "seal hana final",
      "cards hana final",
      "certify hana final",
    ],
    [
      "bo#1 sets bo's score for Ben to 9, having seen hana=0 bo=0",
      "hana#1 sets bo's score for Ben to 7, having seen hana=0 bo=0",
      "bo refuses to sign: no score for Cleo, Ada; conflict over Ben",
      "bo#2 sets bo's score for Ada to 0, having seen hana=1 bo=1",
      "hana#2 sets bo's score for Cleo to 5, having seen hana=1 bo=1",
      "bo refuses to sign: conflict over Ben",
      "bo#3 sets bo's score for Ben to 9, having seen hana=2 bo=2",
      "bo#4 signs bo's card, having seen hana=2 bo=3",
      "hana refuses to seal final: not every card is signed",
      "  hana has not signed; no score for Cleo, Ben, Ada",
      "hana seals final at hana=2 bo=4",
      "cards for final on hana, sealed at hana=2 bo=4",
      "  hana has not signed; no score for Cleo, Ben, Ada",
      "  bo signed with bo#4",
      "hana refuses to seal final: it's already sealed at hana=2 bo=4",
    ],
  )
}

test "a late correction leaves a certified seal's cards as they were" with scenarios {
  expect_script(
    [
      "judges hana bo",
      "entrants Ada",
      "score hana Ada 5",
      "sign hana",
      "score bo Ada 6",
      "sign bo",
      "wait 20",
      "split bo",
      "score bo Ada 9",
      "certify hana final",
      "join bo",
      "wait 20",
      "cards hana",
      "sign bo",
      "wait 20",
      "certify hana amended",
      "wait 20",
      "restart bo",
      "cards bo final",
      "cards bo amended",
    ],
    [
      "hana#1 sets hana's score for Ada to 5, having seen hana=0 bo=0",
      "hana#2 signs hana's card, having seen hana=1 bo=0",
      "bo#1 sets bo's score for Ada to 6, having seen hana=0 bo=0",
      "bo#2 signs bo's card, having seen hana=0 bo=1",
      "bo#3 sets bo's score for Ada to 9, having seen hana=2 bo=2",
      "hana seals final at hana=2 bo=2",
      "cards on hana, not sealed, at hana=2 bo=3",
      "  hana signed with hana#2",
      "  bo must sign again: bo#2 doesn't cover bo#3",
      "bo#4 signs bo's card, having seen hana=2 bo=3",
      "hana seals amended at hana=2 bo=4",
      "bo restarts from 8 records",
      "cards for final on bo, sealed at hana=2 bo=2",
      "  hana signed with hana#2",
      "  bo signed with bo#2",
      "cards for amended on bo, sealed at hana=2 bo=4",
      "  hana signed with hana#2",
      "  bo signed with bo#4",
    ],
  )
}

test "a seal's cards are printed the same on every tablet, after every step" (seed: Int) {
  made_up = stress.run(Shape { judges: 3, entrants: 2, steps: 120, has_signing: true }, seed)
  parsed = script_of(made_up)
  var contest = Contest.new(parsed.roster, seed), first_shown = Map<Text, List<Text>>()
  for step in parsed.steps {
    _ = contest.perform(step)
    for on in contest.venue.running() {
      for seal in copy contest.ledger_of(on).seals {
        lines =
          contest.perform(:cards(on, seal.name)).map(line => line.replace(" on j{on + 1},", ""))
        expect first_shown.get_or_insert(seal.name, lines) == lines
      }
    }
  }

  expect first_shown["final"].count(line => line.contains("signed with")) == 3
}
