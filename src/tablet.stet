// The rules that each tablet follows. A tablet reaches no disk, network or clock itself: each call
// returns what to save and what to send.
import ./cards { Card }
import ./cuts { Gap, is_sealable }
import ./edits { EntrantId, Entry, Signature, TabletId, Vector, Withdrawal, head }
import ./journal { Record, can_follow, can_replay }
import ./ledger { Ledger, Seal }

pub type Message =
  | have(vector: Vector, seal_count: Size)  // Asks for whatever else the receiver holds.
  | news(List<Record>)

pub data Envelope { from: TabletId, to: TabletId, message: Message }

// All of `save` has to be saved, in order, before anything is sent or confirmed to the judge.
// Otherwise a restarted tablet could give a second edit the position of one that others hold.
pub data Effects { save: List<Record> = [], send: List<Envelope> = [] }

pub spec fn records_in(message: Message) -> [Record] {
  if message is :news(records) { records } else { [] }
}

// A tablet that holds this many edits and seals lacks the record.
pub spec fn is_beyond(record: Record, vector: [Size], seal_count: Int) -> Bool {
  match record {
    :edited(change) => change.position() >= (vector.get(change.author()) else 0)
    :sealed(seal) => seal.position >= seal_count
  }
}

// Each record that's sent is one of these.
pub spec fn sends_only(effects: Effects, records: [Record]) -> Bool {
  every envelope in effects.send {
    every record in records_in(envelope.message) { records.has(record) }
  }
}

pub type SealRefusal =
  | not_head
  | name_taken(cut: Vector)
  | incomplete(List<Gap>)
  | unsigned(List<Card>)

pub type WithdrawalRefusal = not_head | already_withdrawn(Withdrawal)

pub type Tablet { pub readonly id: TabletId, pub readonly ledger: Ledger, last_asked: TabletId }
  claim @id < @ledger.logs.size
  // Whatever a tablet is told or asked to do, it keeps its edits and seals as they are.
  claim every method {
    ledger.extends(@ledger.logs, old @ledger.logs)
      and (old @ledger.seals).is_prefix_of(@ledger.seals)
      and @ledger.entrant_count == old @ledger.entrant_count
      and @id == old @id
  }

// Starts a tablet from all that it has saved, which is nothing the first time.
pub fn Tablet.start(
  id: TabletId,
  tablet_count: Size,
  entrant_count: Size,
  saved: [Record],
) -> Tablet {
  require id < tablet_count
  proved require can_replay(saved, tablet_count, entrant_count)
  claim never panics
  claim result.ledger.added == saved
  claim result.id == id
    and result.ledger.logs.size == tablet_count
    and result.ledger.entrant_count == entrant_count

  var tablet = Tablet { id, ledger: Ledger.new(tablet_count, entrant_count), last_asked: id }
  for at, record in saved {
    invariant tablet.ledger.added == saved[..at]

    proof journal.start_can_be_replayed(saved, at + 1, tablet_count, entrant_count)
    if not tablet.add(record) {
      panic("a journal has only what was added before, in that order")
    }
  }

  tablet
}

pub fn Tablet.enter_score(edit self, judge: TabletId, entrant: EntrantId, points: Int) -> Effects {
  require judge < @ledger.logs.size, entrant < @ledger.entrant_count
  claim result.save is [:edited(change)]
    and change
      == :entry(Entry { author: @id, seen: (old @ledger).vector(), judge, entrant, points })
    and @ledger.logs[@id] == (old @ledger.logs)[@id] + [change]
  claim @ledger.added == old @ledger.added + result.save and sends_only(result, result.save)
  claim @last_asked == old @last_asked

  @publish(:edited(:entry(Entry { author: @id, seen: @ledger.vector(), judge, entrant, points })))
}

// Signs its own judge's card, or fails with that card's flaws.
pub fn Tablet.sign(edit self) -> Effects {
  claim succeeds == (old @ledger).flaws_of(@id).is_empty()
  claim if fails given { given == @ledger.flaws_of(@id) }
  claim if fails { self == old self }
  claim @last_asked == old @last_asked
  claim if succeeds {
    result.save is [:edited(change)]
      and change == :signature(Signature { author: @id, seen: (old @ledger).vector() })
      and @ledger.logs == (old @ledger.logs).with_item_at(@id, (old @ledger.logs)[@id] + [change])
      and @ledger.added == old @ledger.added + result.save
      and sends_only(result, result.save)
  }

  flaws = @ledger.flaws_of(@id)
  if not flaws.is_empty() { fail flaws }
  @publish(:edited(:signature(Signature { author: @id, seen: @ledger.vector() })))
}

pub fn Tablet.withdraw(edit self, entrant: EntrantId) -> Effects {
  require entrant < @ledger.entrant_count
  claim succeeds == (@id == head and (old @ledger).withdrawal_of(entrant) is none)
  claim if fails :not_head { @id != head }
  claim if fails :already_withdrawn(given) {
    @id == head and @ledger.withdrawal_of(entrant) == given
  }

  claim if fails { self == old self }
  claim @last_asked == old @last_asked
  claim if succeeds {
    result.save is [:edited(change)]
      and change == :withdrawal(Withdrawal { seen: (old @ledger).vector(), entrant })
      and @ledger.logs == (old @ledger.logs).with_item_at(head, (old @ledger.logs)[head] + [change])
      and @ledger.added == old @ledger.added + result.save
      and sends_only(result, result.save)
  }

  if @id != head { fail WithdrawalRefusal.not_head }
  if @ledger.withdrawal_of(entrant) is some(held) { fail WithdrawalRefusal.already_withdrawn(held) }
  @publish(:edited(:withdrawal(Withdrawal { seen: @ledger.vector(), entrant })))
}

// To certify is to seal with one more check: that every card is signed in the cut.
pub fn Tablet.seal(edit self, name: Str, cut: [Size], certifies: Bool = false) -> Effects {
  require cut.size == @ledger.logs.size
  claim succeeds
    == (@id == head
      and (every held in old @ledger.seals { held.name != name })
      and is_sealable(old @ledger.logs, cut)
      and (not certifies or every card in (old @ledger).cards_at(cut) { card.is_signed() }))
  claim if fails { self == old self }
  claim @last_asked == old @last_asked

  // A refusal gives a true reason. It names all that's missing, and nothing that isn't.
  claim if fails :not_head { @id != head }
  claim if fails :name_taken(at) {
    any held in @ledger.seals { held.name == name and held.cut == at }
  }

  claim if fails :incomplete(missing) {
    not missing.is_empty()
      and cuts.names_all_missing(missing, @ledger.logs, cut)
      and every gap in missing { cuts.is_real(gap, @ledger.logs, cut) }
  }

  // Signatures are the last reason, and it gives just the cards that aren't signed.
  claim if fails :unsigned(given) {
    certifies
      and @id == head
      and @ledger.seal_named(name) is none
      and is_sealable(@ledger.logs, cut)
      and given == @ledger.cards_at(cut).filter(card => not card.is_signed())
  }

  claim if succeeds {
    result.save is [:sealed(made)]
      and made.name == name
      and made.cut == cut
      and @ledger.seals == old @ledger.seals + [made]
      and @ledger.added == old @ledger.added + result.save
      and sends_only(result, result.save)
  }

  if @id != head { fail SealRefusal.not_head }
  if @ledger.seal_named(name) is some(held) { fail SealRefusal.name_taken(held.cut) }
  gaps = cuts.gaps(@ledger.logs, cut)
  if not gaps.is_empty() { fail SealRefusal.incomplete(gaps) }
  if certifies {
    unsigned = @ledger.cards_at(cut).filter(card => not card.is_signed())
    if not unsigned.is_empty() { fail SealRefusal.unsigned(unsigned) }
  }

  @publish(:sealed(Seal { position: @ledger.seals.size, name, cut }))
}

// Asks the next tablet in turn for news. Asking for ever is what makes up for lost messages.
pub fn Tablet.tick(edit self) -> Effects {
  claim @ledger.added == old @ledger.added and result.save.is_empty() and sends_only(result, [])
  claim @last_asked == (old @last_asked + 1) % @ledger.logs.size
  claim if @last_asked != @id {
    result.send is [asking]
      and (asking.from, asking.to) == (@id, @last_asked)
      and asking.message is :have(vector, seal_count)
      and vector == @ledger.vector()
      and seal_count == @ledger.seals.size
  }

  @last_asked = (@last_asked + 1) % @ledger.logs.size
  if @last_asked == @id { return Effects {} }
  message = Message.have(@ledger.vector(), @ledger.seals.size)
  Effects { send: [Envelope { from: @id, to: @last_asked, message }] }
}

pub fn Tablet.receive(edit self, from: TabletId, message: Message) -> Effects {
  claim @ledger.added == old @ledger.added + result.save
  claim @last_asked == old @last_asked  // Only a tick changes whose turn it is to be asked.

  // It makes nothing up: it saves only what it was sent, and sends only what it holds.
  claim every record in result.save { records_in(message).has(record) }
  claim sends_only(result, @ledger.added)

  // It answers a tablet that asks with all that that one lacks.
  claim if message is :have(vector, seal_count) {
    every record in @ledger.added {
      if is_beyond(record, vector, seal_count) {
        result.send is [reply] and reply.to == from and records_in(reply.message).has(record)
      }
    }
  }

  // If it's sent anything that it can take, it takes something.
  claim every record in records_in(message) {
    if can_follow(record, old @ledger.logs, old @ledger.seals, @ledger.entrant_count) {
      not result.save.is_empty()
    }
  }

  match message {
    :have(vector, seal_count) => {
      lacked = @records_beyond(vector, seal_count)
      if lacked.is_empty() { return Effects {} }
      Effects { send: [Envelope { from: @id, to: from, message: :news(lacked) }] }
    }
    :news(records) => {
      // A record that has come too early is dropped, since a later `have` fetches it again.
      var save = List<Record>()
      for record in records {
        if @add(record) { save.push(record) }
      }

      Effects { save }
    }
  }
}

fn Tablet.add(edit self, record: Record) -> Bool {
  claim result == can_follow(record, old @ledger.logs, old @ledger.seals, @ledger.entrant_count)
  claim @ledger.added == if result { old @ledger.added + [record] } else { old @ledger.added }

  match record {
    :edited(change) => @ledger.add_edit(change)
    :sealed(seal) => @ledger.add_seal(seal)
  }
}

// Adds a record that this tablet has just made, and tells all the others.
fn Tablet.publish(edit self, record: Record) -> Effects {
  if not @add(record) { panic("a tablet's own record depends only on what it holds") }
  var send = List<Envelope>()
  for to in 0..@ledger.logs.size {
    if to != @id {
      send.push(Envelope { from: @id, to, message: :news([record]) })
    }
  }

  Effects { save: [record], send }
}

// The seals come last, since they need the edits.
fn Tablet.records_beyond(self, vector: [Size], seal_count: Size) -> List<Record> {
  claim every record: Record {
    result.has(record) == (@ledger.added.has(record) and is_beyond(record, vector, seal_count))
  }

  @ledger.edits_beyond(vector).map(change => Record.edited(change))
    + @ledger.seals.filter(seal => seal.position >= seal_count).map(seal => Record.sealed(seal))
}
