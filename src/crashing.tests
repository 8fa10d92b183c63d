// What each step says on a tablet that's down, or that's about to crash, through scripts.
import server/scenarios
import ./main { expect_script }

test "no step is taken on a tablet that's down, and a restart cancels a crash that's due"
    with scenarios {
  expect_script(
    [
      "judges hana bo",
      "entrants Ada",
      "crash hana saving 3",
      "score hana Ada 4",
      "score hana Ada 5",
      "sign hana",
      "withdraw hana Ada",
      "seal hana final hana=1",
      "certify hana final",
      "show hana final",
      "cards hana",
      "log hana",
      "split hana",
      "restart hana",
      "wait 20",
      "log bo",
      "crash hana saving 0",
      "restart hana",
      "seal hana final",
    ],
    [
      "hana crashes before confirming the score",
      "hana is down",
      "hana is down",
      "hana is down",
      "hana is down",
      "hana is down",
      "hana is down",
      "hana is down",
      "hana is down",
      "hana restarts from 1 record",
      "bo holds 0 edits and 0 seals",
      "hana restarts from 1 record",
      "hana seals final at hana=1 bo=0",
    ],
  )
}

test "no kind of refusal saves anything, so a crash waits for the next save" with scenarios {
  expect_script(
    [
      "judges hana bo",
      "entrants Ada Ben",
      "crash hana saving 0",
      "sign hana",
      "seal hana final hana=1 bo=2",
      "certify hana final",
      "withdraw bo Ben",
      "withdraw hana Ben",
      "restart hana",
      "withdraw hana Ben",
      "seal hana heat hana=0",
      "crash hana saving 0",
      "withdraw hana Ben",
      "seal hana heat",
      "seal hana final",
    ],
    [
      "hana refuses to sign: no score for Ada, Ben",
      "hana refuses to seal final: it lacks hana#1; it lacks bo#1 to bo#2",
      "hana refuses to seal final: not every card is signed",
      "  hana has not signed; no score for Ada, Ben",
      "  bo has not signed; no score for Ada, Ben",
      "bo refuses to withdraw Ben: only hana, the head judge, can withdraw an entrant",
      "hana crashes before confirming the withdrawal",
      "hana restarts from 0 records",
      "hana#1 withdraws Ben, having seen hana=0 bo=0",
      "hana seals heat at hana=0 bo=0",
      "hana refuses to withdraw Ben: already withdrawn by hana#1",
      "hana refuses to seal heat: it's already sealed at hana=0 bo=0",
      "hana crashes before confirming final",
    ],
  )
}
