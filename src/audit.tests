import ./edits { Signature, score_edit }

// A ledger in which the head judge has given these points in turn, and perhaps sealed some of them.
fn ledger_of(points: [Int], cut: Size? = none, entrant_count: Size = 1) -> Ledger {
  var held = Ledger.new(1, entrant_count)
  for value in points { expect held.add_edit(score_edit(0, held.vector(), value)) }
  if cut is some(count) {
    expect held.add_seal(Seal { position: 0, name: "final", cut: [count] })
  }

  held
}

test "the audit notices each kind of breach" {
  var audit = Audit.new()
  audit.observe(0, ledger_of([5, 6], cut: 1))
  expect audit.observe(1, ledger_of([4])) fails :edit_differs
  expect audit.observe(2, ledger_of([5, 6], cut: 2)) fails :ranking_differs
  expect audit.observe(0, each(ledger_of([5], cut: 1), ledger_of([5, 6]))) fails :forgot
}

test "the audit looks past the first edit and the first seal" {
  var first = ledger_of([5, 6], cut: 1), second = ledger_of([5, 6], cut: 1), audit = Audit.new()
  expect first.add_seal(Seal { position: 1, name: "later", cut: [1] })
  expect second.add_seal(Seal { position: 1, name: "later", cut: [2] })
  audit.observe(0, first)
  expect audit.observe(1, ledger_of([5, 7])) fails :edit_differs
  expect audit.observe(2, second) fails :ranking_differs
}

test "the audit compares rankings, and not just the seals that they come from" {
  var audit = Audit.new()
  audit.observe(0, ledger_of([5], cut: 1))
  expect audit.observe(1, ledger_of([5], cut: 1, entrant_count: 2)) fails :ranking_differs
}

test "a tablet may lag, until the end" {
  var audit = Audit.new()
  audit.observe(0, ledger_of([5, 6], cut: 1))
  audit.observe(1, each(ledger_of([5], cut: 1), ledger_of([5, 6])))
  expect audit.check_all_arrived() fails :left_behind
  audit.observe(1, ledger_of([5, 6], cut: 1))
  expect audit.check_all_arrived() succeeds
}

test "a glance at a long history notices at once what's new or lost" {
  history = List.filled(1000, 5)
  var audit = Audit.new()
  audit.observe(0, ledger_of(history + [6], cut: 1))
  audit.glance(1, ledger_of(history))
  (held, breach) = each(
    (ledger_of(history + [7]), Breach.edit_differs),
    (ledger_of(history, cut: 2), Breach.ranking_differs),
    (ledger_of(history[1..]), Breach.forgot),
  )
  expect audit.glance(1, held) fails found and found == breach
}

test "glances notice a changed old record, and at once up to 300 records" {
  (record_count, glances_needed) = each((300, 1), (301, 2), (1000, 4))
  history = List.filled(record_count - 1, 5)
  (changed, breach) = each(
    (ledger_of([4] + history[1..], cut: 1), Breach.edit_differs),
    (ledger_of(history, cut: 1, entrant_count: 2), Breach.ranking_differs),
  )
  var audit = Audit.new()
  audit.glance(0, ledger_of(history, cut: 1))
  for _ in 1..glances_needed { audit.glance(0, changed) }
  expect audit.glance(0, changed) fails found and found == breach
}

// The head judge has given a score, and the other judge has signed, perhaps having seen it.
fn ledger_with_signature(seen: Vector?) -> Ledger {
  var held = Ledger.new(2, 1)
  expect held.add_edit(score_edit(0, [0, 0], 5, judge: 1))
  if seen is some(vector) {
    expect held.add_edit(:signature(Signature { author: 1, seen: vector }))
  }

  held
}

test "the audit notices a signature that differs, is lost or never arrives" {
  var audit = Audit.new()
  audit.observe(0, ledger_with_signature([1, 0]))
  audit.observe(1, ledger_with_signature(none))
  expect audit.check_all_arrived() fails :left_behind
  expect audit.observe(1, ledger_with_signature([0, 0])) fails :edit_differs
  expect audit.observe(0, ledger_with_signature(none)) fails :forgot
}
