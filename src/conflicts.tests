import ./edits { entry }

// The winning points, followed by the losing ones.
fn outcome(rivals: [Entry]) -> List<Int> {
  score = resolve(rivals) else return []
  [score.winner.points] + score.losers.map(loser => loser.points)
}

expect outcome([]) == []

test "a correction replaces what its author had seen, even from the head judge" {
  expect outcome([entry(0, [0, 0, 0, 0], 5, judge: 2), entry(3, [1, 0, 0, 0], 6, judge: 2)]) == [6]
  expect outcome([entry(1, [0, 0, 0, 0], 5, judge: 2), entry(1, [0, 1, 0, 0], 6, judge: 2)]) == [6]
}

test "a conflict goes to the head judge, then the score's judge, then the first listed" {
  (winner, loser) = each((0, 1), (0, 2), (0, 3), (2, 1), (2, 3), (1, 3))
  wins = entry(winner, [0, 0, 0, 0], 4, judge: 2)
  loses = entry(loser, [0, 0, 0, 0], 9, judge: 2)
  expect outcome([wins, loses]) == [4, 9]
  expect outcome([loses, wins]) == [4, 9]
}

test "a correction settles only the side of a conflict that it has seen" {
  conflict = [entry(0, [0, 0, 0, 0], 5, judge: 2), entry(1, [0, 0, 0, 0], 8, judge: 2)]
  expect outcome([conflict[0], conflict[1], entry(3, [1, 0, 0, 0], 6, judge: 2)]) == [8, 6]
  expect outcome([conflict[0], conflict[1], entry(3, [1, 1, 0, 0], 6, judge: 2)]) == [6]
}
