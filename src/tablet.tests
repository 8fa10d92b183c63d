import ./cuts { Span }

fn fresh(id: Size) -> Tablet { Tablet.start(id, 3, 2, []) }

fn message_to(effects: Effects, to: Size) -> Message {
  envelope = effects.send.first_where(sent => sent.to == to) else panic("nothing was sent there")
  envelope.message
}

// Has `asker` fetch all that `peer` holds, and returns what it saves.
fn pull(edit asker: Tablet, edit peer: Tablet) -> List<Record> {
  reply = peer.receive(asker.id, :have(asker.ledger.vector(), asker.ledger.seals.size))
  asker.receive(peer.id, message_to(reply, asker.id)).save
}

test "a new edit goes to every other tablet, and a repeat of it does nothing" {
  var bo = fresh(1), cy = fresh(2)
  entered = bo.enter_score(1, 0, 8)
  expect entered.send.map(sent => sent.to) == [0, 2]
  expect cy.receive(1, message_to(entered, 2)) == Effects { save: entered.save }
  expect cy.receive(1, message_to(entered, 2)) == Effects {}
}

test "an edit that overtakes an earlier one is dropped, and fetched again" {
  var bo = fresh(1), cy = fresh(2)
  first = bo.enter_score(1, 0, 8)
  second = bo.enter_score(1, 1, 6)
  expect cy.receive(1, message_to(second, 2)) == Effects {}
  expect pull(edit cy, edit bo) == first.save + second.save
}

test "a tablet asks each of the others in turn" {
  var bo = fresh(1)
  expect List.filled_by(6, _ => bo.tick().send.map(sent => sent.to)) == [[2], [0], [], [2], [0], []]
}

test "a seal reaches a tablet that never meets the head judge, and survives a restart" {
  var hana = fresh(0), bo = fresh(1), cy = fresh(2)
  _ = hana.enter_score(0, 1, 7)
  _ = hana.seal("final", [1, 0, 0])
  _ = pull(edit bo, edit hana)
  restarted = Tablet.start(2, 3, 2, pull(edit cy, edit bo))
  expect restarted.ledger.logs == hana.ledger.logs and restarted.ledger.seals == hana.ledger.seals
  expect restarted.ledger.entrant_count == hana.ledger.entrant_count
}

test "each reason to refuse a seal" {
  var hana = fresh(0), bo = fresh(1)
  expect bo.seal("final", [0, 0, 0]) fails :not_head
  expect hana.seal("final", [0, 1, 0]) fails :incomplete(gaps)
    and gaps == [:absent(Span { author: 1, start: 0, end: 1 })]
  _ = hana.seal("final", [0, 0, 0])
  expect hana.seal("final", [0, 0, 0]) fails :name_taken(_)
}
