import ./edits { score_edit }

test "an edit is added once, and only after all that its author had seen" {
  first = score_edit(1, [0, 0], 5)
  second = score_edit(0, [0, 1], 6)
  var ledger = Ledger.new(2, 1)
  expect not ledger.add_edit(second)
  expect not ledger.add_edit(score_edit(1, [0, 1], 7))
  expect ledger.add_edit(first)
  expect not ledger.add_edit(first)
  expect ledger.add_edit(second)
  expect ledger.vector() == [1, 1]
}

test "an edit from a different contest isn't added" {
  var ledger = Ledger.new(2, 1)
  expect not ledger.add_edit(score_edit(2, [0, 0, 0], 5))
  expect not ledger.add_edit(score_edit(0, [0, 0], 5, entrant: 1))
  expect not ledger.add_edit(:withdrawal(Withdrawal { seen: [0, 0], entrant: 1 }))
}

type Three = Size where it < 3
type Action = enter(Three) | catch_up(Three, Three)

test "one batch brings a ledger up to date with another" (actions: List<Action>) {
  var ledgers = List.filled(3, Ledger.new(3, 1))
  for action in actions {
    match action {
      :enter(author) =>
        expect ledgers[author].add_edit(score_edit(author, ledgers[author].vector()))
      :catch_up(to, from) => {
        for change in ledgers[from].edits_beyond(ledgers[to].vector()) {
          expect ledgers[to].add_edit(change)
        }

        expect holds(ledgers[to].logs, ledgers[from].vector())
      }
    }
  }
}

test "a seal waits for its edits and for the seals before it, and a name is used once" {
  heat = Seal { position: 0, name: "heat", cut: [0, 1] }
  final = Seal { position: 1, name: "final", cut: [0, 0] }
  var ledger = Ledger.new(2, 1)
  expect not ledger.add_seal(heat) and not ledger.add_seal(final)
  expect ledger.add_edit(score_edit(1, [0, 0], 5))
  expect ledger.add_seal(heat)
  expect not ledger.add_seal(heat)
  expect not ledger.add_seal(Seal { ..final, name: "heat" })
  expect not ledger.add_seal(Seal { ..final, cut: [0] })
  expect ledger.add_seal(final)
}

test "a later correction changes the standings, and not the sealed ranking" {
  var ledger = Ledger.new(2, 1)
  expect ledger.add_edit(score_edit(1, [0, 0], 5))
  expect ledger.sealed_ranking("final") is none
  expect ledger.add_seal(Seal { position: 0, name: "final", cut: [0, 1] })
  expect ledger.add_edit(score_edit(1, [0, 1], 9))
  expect ledger.ranking_at(ledger.vector()).rows[0].tally.total == 9
  expect ledger.sealed_ranking("final") is some(sealed) and sealed.rows[0].tally.total == 5
}

test "a signature is added like any edit, and replaces nothing that it has seen" {
  signature = Edit.signature(Signature { author: 1, seen: [0, 1] })
  var ledger = Ledger.new(2, 1)
  expect not ledger.add_edit(signature)
  expect ledger.add_edit(score_edit(1, [0, 0], 5))
  expect ledger.add_edit(signature)
  expect not ledger.add_edit(signature)
  expect ledger.vector() == [0, 2]
  expect ledger.ranking_at([0, 2]) == ledger.ranking_at([0, 1])
}
