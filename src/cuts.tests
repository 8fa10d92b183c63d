import ./edits { score_edit }

// Tablet 0 made one edit alone, and another after it had seen two of tablet 1's.
fn sample() -> List<List<Edit>> {
  [[score_edit(0, [0, 0]), score_edit(0, [1, 2])], [score_edit(1, [0, 0]), score_edit(1, [0, 1])]]
}

expect edits_within(sample(), [1, 1]) == [score_edit(0, [0, 0]), score_edit(1, [0, 0])]

test "a cut that's held and complete has no gaps" {
  expect gaps(sample(), each([0, 0], [1, 0], [0, 2], [1, 1], [2, 2])).is_empty()
}

test "a gap names the edits that aren't held" {
  expect gaps(sample(), [1, 5]) == [:absent(Span { author: 1, start: 2, end: 5 })]
}

test "a gap names an edit that depends on some outside the cut, though they're held" {
  expect gaps(sample(), [2, 1])
    == [:outside(score_edit(0, [1, 2]), Span { author: 1, start: 1, end: 2 })]
}

test "both kinds of gap are reported at once" {
  expect gaps(sample(), [3, 0]) == [
    :absent(Span { author: 0, start: 2, end: 3 }),
    :outside(score_edit(0, [1, 2]), Span { author: 1, start: 0, end: 2 }),
  ]
}
