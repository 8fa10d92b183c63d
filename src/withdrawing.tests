// What `withdraw` does, and how it bears on rankings, cards and cuts, through scripts.
import server/scenarios
import ./main { expect_mistake, expect_play, expect_script }

test "a withdrawal is synced and logged, and a refused one saves nothing" with scenarios {
  expect_script(
    [
      "judges hana bo",
      "entrants Ada Zo\u{e9}",
      "withdraw hana Zoe\u{301}",
      "wait 20",
      "crash hana saving 0",
      "crash bo saving 0",
      "withdraw hana Zo\u{e9}",
      "withdraw bo Zo\u{e9}",
      "withdraw bo Ada",
      "log bo",
      "withdraw hana Ada",
      "crash bo",
      "withdraw bo Ada",
    ],
    [
      "hana#1 withdraws Zo\u{e9}, having seen hana=0 bo=0",
      "hana refuses to withdraw Zo\u{e9}: already withdrawn by hana#1",
      "bo refuses to withdraw Zo\u{e9}: only hana, the head judge, can withdraw an entrant",
      "bo refuses to withdraw Ada: only hana, the head judge, can withdraw an entrant",
      "bo holds 1 edit and 0 seals",
      "  hana#1 withdraws Zo\u{e9}, having seen hana=0 bo=0",
      "hana crashes before confirming the withdrawal",
      "bo is down",
    ],
  )
}

test "withdrawing an unknown entrant is a mistake, and nothing is played" with scenarios {
  lines = ["judges hana", "entrants Ada", "score hana Ada 5", "withdraw hana Zoe\n"]
  expect_mistake(lines, 4, "Zoe isn't an entrant")
}

test "a withdrawal that was saved just before a crash still counts" with scenarios {
  expect_script(
    [
      "judges hana bo",
      "entrants Ada Ben",
      "crash hana saving 0",
      "withdraw hana Ben",
      "withdraw hana Ben",
      "restart hana",
      "crash hana saving 1",
      "withdraw hana Ben",
      "restart hana",
      "withdraw hana Ben",
      "wait 20",
      "withdraw bo Ben",
      "withdraw bo Ada",
      "score bo Ben 4",
      "log bo",
      "show bo",
    ],
    [
      "hana crashes before confirming the withdrawal",
      "hana is down",
      "hana restarts from 0 records",
      "hana crashes before confirming the withdrawal",
      "hana restarts from 1 record",
      "hana refuses to withdraw Ben: already withdrawn by hana#1",
      "bo refuses to withdraw Ben: only hana, the head judge, can withdraw an entrant",
      "bo refuses to withdraw Ada: only hana, the head judge, can withdraw an entrant",
      "bo#1 sets bo's score for Ben to 4, having seen hana=1 bo=0",
      "bo holds 2 edits and 0 seals",
      "  hana#1 withdraws Ben, having seen hana=0 bo=0",
      "  bo#1 sets bo's score for Ben to 4, having seen hana=1 bo=0",
      "standings on bo, not sealed, at hana=1 bo=1",
      "  place  entrant  total  hana  bo",
      "      1  Ada          0     -   -",
      "  withdrawn: Ben",
    ],
  )
}

test "a withdrawn entrant has no row and no conflict line, once the withdrawal arrives"
    with scenarios {
  expect_script(
    [
      "judges hana bo",
      "entrants Dov Ada Ben Cleo Bartholomew",
      "score bo Dov 20",
      "score hana Dov 19 for bo",
      "score bo Ada 6",
      "score hana Ada 7 for bo",
      "score hana Ben 7",
      "withdraw hana Bartholomew",
      "withdraw hana Dov",
      "show bo",
      "wait 20",
      "show bo",
    ],
    [
      "bo#1 sets bo's score for Dov to 20, having seen hana=0 bo=0",
      "hana#1 sets bo's score for Dov to 19, having seen hana=0 bo=0",
      "bo#2 sets bo's score for Ada to 6, having seen hana=0 bo=1",
      "hana#2 sets bo's score for Ada to 7, having seen hana=1 bo=0",
      "hana#3 sets hana's score for Ben to 7, having seen hana=2 bo=0",
      "hana#4 withdraws Bartholomew, having seen hana=3 bo=0",
      "hana#5 withdraws Dov, having seen hana=4 bo=0",
      "standings on bo, not sealed, at hana=0 bo=2",
      "  place  entrant      total  hana  bo",
      "      1  Dov             20     -  20",
      "      2  Ada              6     -   6",
      "      3  Ben              0     -   -",
      "      3  Cleo             0     -   -",
      "      3  Bartholomew      0     -   -",
      "standings on bo, not sealed, at hana=5 bo=2",
      "  place  entrant  total  hana  bo",
      "      1  Ada          7     -  *7",
      "      1  Ben          7     7   -",
      "      3  Cleo         0     -   -",
      "  * bo's score for Ada: 7 (hana#2) wins over 6 (bo#2)",
      "  withdrawn: Dov, Bartholomew",
    ],
  )
}

test "a withdrawn entrant's winning and losing scores stay in the log" with scenarios {
  expect_play(
    ["score bo Ada 6", "score cy Ada 7 for bo", "wait 20", "withdraw hana Ada", "log hana"],
    [
      "bo#1 sets bo's score for Ada to 6, having seen hana=0 bo=0 cy=0",
      "cy#1 sets bo's score for Ada to 7, having seen hana=0 bo=0 cy=0",
      "hana#1 withdraws Ada, having seen hana=0 bo=1 cy=1",
      "hana holds 3 edits and 0 seals",
      "  bo#1 sets bo's score for Ada to 6, having seen hana=0 bo=0 cy=0",
      "  cy#1 sets bo's score for Ada to 7, having seen hana=0 bo=0 cy=0",
      "  hana#1 withdraws Ada, having seen hana=0 bo=1 cy=1",
    ],
  )
}

test "an absentee needs no score once withdrawn" with scenarios {
  expect_script(
    [
      "judges hana bo",
      "entrants Ada Ben Cleo",
      "score hana Ada 9",
      "score hana Ben 7",
      "score bo Ada 9",
      "score bo Ben 8",
      "withdraw hana Cleo",
      "sign bo",
      "wait 20",
      "sign bo",
      "sign hana",
      "wait 20",
      "certify hana final",
      "wait 20",
      "show bo final",
      "cards bo final",
    ],
    [
      "hana#1 sets hana's score for Ada to 9, having seen hana=0 bo=0",
      "hana#2 sets hana's score for Ben to 7, having seen hana=1 bo=0",
      "bo#1 sets bo's score for Ada to 9, having seen hana=0 bo=0",
      "bo#2 sets bo's score for Ben to 8, having seen hana=0 bo=1",
      "hana#3 withdraws Cleo, having seen hana=2 bo=0",
      "bo refuses to sign: no score for Cleo",
      "bo#3 signs bo's card, having seen hana=3 bo=2",
      "hana#4 signs hana's card, having seen hana=3 bo=2",
      "hana seals final at hana=4 bo=3",
      "final on bo, sealed at hana=4 bo=3",
      "  place  entrant  total  hana  bo",
      "      1  Ada         18     9   9",
      "      2  Ben         15     7   8",
      "  withdrawn: Cleo",
      "cards for final on bo, sealed at hana=4 bo=3",
      "  hana signed with hana#4",
      "  bo signed with bo#3",
    ],
  )
}

test "no edit to a withdrawn entrant's score makes a judge sign again" with scenarios {
  expect_script(
    [
      "judges hana bo",
      "entrants Ada Ben",
      "score hana Ada 8",
      "score hana Ben 7",
      "sign hana",
      "score bo Ada 6",
      "score bo Ben 9",
      "sign bo",
      "score hana Ben 5 for bo",
      "wait 20",
      "cards hana",
      "withdraw hana Ben",
      "score hana Ben 0",
      "cards hana",
      "certify hana final",
    ],
    [
      "hana#1 sets hana's score for Ada to 8, having seen hana=0 bo=0",
      "hana#2 sets hana's score for Ben to 7, having seen hana=1 bo=0",
      "hana#3 signs hana's card, having seen hana=2 bo=0",
      "bo#1 sets bo's score for Ada to 6, having seen hana=0 bo=0",
      "bo#2 sets bo's score for Ben to 9, having seen hana=0 bo=1",
      "bo#3 signs bo's card, having seen hana=0 bo=2",
      "hana#4 sets bo's score for Ben to 5, having seen hana=3 bo=0",
      "cards on hana, not sealed, at hana=4 bo=3",
      "  hana signed with hana#3",
      "  bo must sign again: bo#3 doesn't cover hana#4; conflict over Ben",
      "hana#5 withdraws Ben, having seen hana=4 bo=3",
      "hana#6 sets hana's score for Ben to 0, having seen hana=5 bo=3",
      "cards on hana, not sealed, at hana=6 bo=3",
      "  hana signed with hana#3",
      "  bo signed with bo#3",
      "hana seals final at hana=6 bo=3",
    ],
  )
}

test "certify names only the blanks of those who aren't withdrawn" with scenarios {
  expect_script(
    [
      "judges hana bo cy di",
      "entrants Ada Ben Cleo",
      "withdraw hana Ben",
      "score hana Ada 3",
      "certify hana final",
    ],
    [
      "hana#1 withdraws Ben, having seen hana=0 bo=0 cy=0 di=0",
      "hana#2 sets hana's score for Ada to 3, having seen hana=1 bo=0 cy=0 di=0",
      "hana refuses to seal final: not every card is signed",
      "  hana has not signed; no score for Cleo",
      "  bo has not signed; no score for Ada, Cleo",
      "  cy has not signed; no score for Ada, Cleo",
      "  di has not signed; no score for Ada, Cleo",
    ],
  )
}

test "with everyone withdrawn, a card still has to be signed" with scenarios {
  expect_script(
    [
      "judges hana",
      "entrants Ada",
      "withdraw hana Ada",
      "certify hana final",
      "sign hana",
      "certify hana final",
      "show hana final",
    ],
    [
      "hana#1 withdraws Ada, having seen hana=0",
      "hana refuses to seal final: not every card is signed",
      "  hana has not signed",
      "hana#2 signs hana's card, having seen hana=1",
      "hana seals final at hana=2",
      "final on hana, sealed at hana=2",
      "  place  entrant  total  hana",
      "  withdrawn: Ada",
    ],
  )
}

test "a withdrawal counts only in the cuts that include it" with scenarios {
  expect_script(
    [
      "judges hana",
      "entrants Ada Ben",
      "score hana Ada 5",
      "seal hana heat",
      "withdraw hana Ben",
      "sign hana",
      "certify hana early hana=1",
      "certify hana final",
      "withdraw hana Ada",
      "restart hana",
      "show hana heat",
      "cards hana heat",
      "show hana final",
    ],
    [
      "hana#1 sets hana's score for Ada to 5, having seen hana=0",
      "hana seals heat at hana=1",
      "hana#2 withdraws Ben, having seen hana=1",
      "hana#3 signs hana's card, having seen hana=2",
      "hana refuses to seal early: not every card is signed",
      "  hana has not signed; no score for Ben",
      "hana seals final at hana=3",
      "hana#4 withdraws Ada, having seen hana=3",
      "hana restarts from 6 records",
      "heat on hana, sealed at hana=1",
      "  place  entrant  total  hana",
      "      1  Ada          5     5",
      "      2  Ben          0     -",
      "cards for heat on hana, sealed at hana=1",
      "  hana has not signed; no score for Ben",
      "final on hana, sealed at hana=3",
      "  place  entrant  total  hana",
      "      1  Ada          5     5",
      "  withdrawn: Ben",
    ],
  )
}

test "a cut can't keep a signature and drop the withdrawal that it relied on" with scenarios {
  expect_play(
    ["withdraw hana Ada", "wait 20", "sign bo", "wait 20", "certify hana final bo=1"],
    [
      "hana#1 withdraws Ada, having seen hana=0 bo=0 cy=0",
      "bo#1 signs bo's card, having seen hana=1 bo=0 cy=0",
      "hana refuses to seal final: bo#1 depends on hana#1, outside the cut",
    ],
  )
}
