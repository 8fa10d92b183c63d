type Few = Count where it <= 5

test "no random run breaks a rule" (judges: Few, entrants: Few, steps: u8, seed: Int) {
  expect run(Shape { judges, entrants, steps }, seed).breach is none
}

test "a run's script repeats it, and meets each kind of trouble" {
  played = run(Shape { judges: 4, entrants: 3, steps: 600 }, 1)
  parsed = script.parse(played.script.join("\n"))
  var again = Contest.new(parsed.roster, 1), transcript = ""
  for step in parsed.steps { transcript.add(again.perform(step).join("\n")) }
  expect again.venue.network.traffic == played.contest.venue.network.traffic
  expect again.ledger_of(head) == played.contest.ledger_of(head)

  troubles = [
    "lacks", "depends on", "already sealed", "wins over", "before confirming", "while saving",
  ]
  for trouble in troubles { expect transcript.contains(trouble) }
}
