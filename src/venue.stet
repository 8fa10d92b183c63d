// Runs the tablets over the simulated network, and crashes and restarts them.
import ./cards { Flaws }
import ./edits { EntrantId, TabletId, head }
import ./journal { Record, can_replay, maker }
import ./network { Conditions, Network }
import ./tablet { Effects, SealRefusal, Tablet, WithdrawalRefusal, records_in, sends_only }

// One physical tablet. Only `journal` survives a crash.
pub data Device {
  tablet: Tablet?,  // This is none while it's down.
  journal: List<Record> = [],
  // If this is set, its next save crashes after writing at most this many records.
  crashes_after: Size? = none,
}

// What the judge at a tablet sees, unless the tablet refuses, which is a failure. After `crashed`,
// the record may or may not have been saved.
pub type Outcome = confirmed(Record) | crashed(Record) | down

pub type Venue {
  pub readonly network: Network,
  pub readonly devices: List<Device>,
  pub readonly crash_count: Int = 0,
  pub readonly entrant_count: Size,
}
  // A tablet can restart from its journal, wherever a crash has cut that short.
  claim every device in @devices { can_replay(device.journal, @devices.size, @entrant_count) }
  // A running tablet has added exactly the records in its journal.
  claim every id, device in @devices {
    if device.tablet is some(running) {
      running.id == id
        and running.ledger.logs.size == @devices.size
        and running.ledger.entrant_count == @entrant_count
        and running.ledger.added == device.journal
    }
  }
  // A record is saved by the tablet that made it before it's sent, or saved anywhere else.
  claim every device in @devices {
    every record in device.journal { is_saved_by_maker(record, @devices) }
  }
  claim every envelope in @network.history {
    every record in records_in(envelope.message) { is_saved_by_maker(record, @devices) }
  }
  // Nothing that has been saved is lost or altered.
  claim every method { comes_after(self, old self) }

pub spec fn is_saved_by_maker(record: Record, devices: [Device]) -> Bool {
  0 <= maker(record) < devices.size and devices[maker(record)].journal.has(record)
}

pub spec fn comes_after(later: Venue, earlier: Venue) -> Bool {
  later.entrant_count == earlier.entrant_count
    and later.devices.size == earlier.devices.size
    and every id, device in earlier.devices {
      device.journal.is_prefix_of(later.devices[id].journal)
    }
}

// `running` has been taken from its device, and has added just what `effects` says to save.
spec fn has_stepped(venue: Venue, running: Tablet, effects: Effects) -> Bool {
  running.id < venue.devices.size
    and venue.devices[running.id].tablet is none
    and running.ledger.logs.size == venue.devices.size
    and running.ledger.entrant_count == venue.entrant_count
    and running.ledger.added == venue.devices[running.id].journal + effects.save
    and sends_only(effects, running.ledger.added)
    and every record in effects.save {
      maker(record) == running.id or is_saved_by_maker(record, venue.devices)
    }
}

pub fn Venue.new(tablet_count: Size, entrant_count: Size, seed: Int) -> Venue {
  devices = List.filled_by(tablet_count, id => Device {
    tablet: Tablet.start(id, tablet_count, entrant_count, []),
  })

  Venue { network: Network.new(tablet_count, seed), devices, entrant_count }
}

pub fn Venue.is_up(self, id: TabletId) -> Bool { @devices[id].tablet is not none }

pub fn Venue.running(self) -> List<TabletId> {
  List.filled_by(@devices.size, id => TabletId(id)).filter(id => @is_up(id))
}

pub fn Venue.set_conditions(edit self, conditions: Conditions) { @network.conditions = conditions }

pub fn Venue.split(edit self, tablets: [TabletId]) { @network.split(tablets) }

pub fn Venue.join(edit self, tablets: [TabletId]) { @network.join(tablets) }

pub fn Venue.enter_score(
  edit self,
  id: TabletId,
  judge: TabletId,
  entrant: EntrantId,
  points: Int,
) -> Outcome {
  // A score is confirmed only once it's saved, and it's saved once.
  claim if result is :confirmed(record) {
    @devices[id].journal == (old @devices)[id].journal + [record]
      and record is :edited(:entry(change))
      and (change.author, change.judge, change.entrant, change.points)
        == (id, judge, entrant, points)
  }

  claim if (old @devices)[id].tablet is not none and (old @devices)[id].crashes_after is none {
    result is :confirmed(_)
  }

  var running = @devices[id].tablet.take() else return :down
  effects = running.enter_score(judge, entrant, points)
  @confirm(running, effects)
}

pub fn Venue.sign(edit self, id: TabletId) -> Outcome fails Flaws {
  // A signature is confirmed only once it's saved, and it's saved once.
  claim if succeeds and result is :confirmed(record) {
    @devices[id].journal == (old @devices)[id].journal + [record]
      and record is :edited(:signature(made))
      and made.author == id
  }

  // A running tablet's refusal is passed on as it is, and changes nothing.
  claim every Tablet.sign failed flaws { fails given and given == flaws }
  claim if fails { Tablet.sign failed _ and identical(self, old self) }
  claim (succeeds and result is :down) == ((old @devices)[id].tablet is none)
  claim if succeeds and result is :crashed(_) { (old @devices)[id].crashes_after is not none }

  var running = @devices[id].tablet.take() else return :down
  effects = running.sign() catch flaws {
    @devices[id].tablet = running
    fail flaws
  }

  @confirm(running, effects)
}

pub fn Venue.withdraw(edit self, id: TabletId, entrant: EntrantId) -> Outcome
    fails WithdrawalRefusal {
  // A withdrawal is confirmed only once it's saved, and it's saved once.
  claim if succeeds and result is :confirmed(record) {
    @devices[id].journal == (old @devices)[id].journal + [record]
      and record is :edited(:withdrawal(made))
      and made.entrant == entrant
  }

  // On any tablet but the head judge's, it does nothing.
  claim if id != head { (fails or result is :down) and identical(self, old self) }

  // A running tablet's refusal is passed on as it is, and changes nothing.
  claim every Tablet.withdraw failed why { fails given and given == why }
  claim if fails { Tablet.withdraw failed _ and identical(self, old self) }
  claim (succeeds and result is :down) == ((old @devices)[id].tablet is none)
  claim if succeeds and result is :crashed(_) { (old @devices)[id].crashes_after is not none }

  var running = @devices[id].tablet.take() else return :down
  effects = running.withdraw(entrant) catch refusal {
    @devices[id].tablet = running
    fail refusal
  }

  @confirm(running, effects)
}

pub fn Venue.seal(
  edit self,
  id: TabletId,
  name: Str,
  cut: [Size],
  certifies: Bool = false,
) -> Outcome fails SealRefusal {
  claim if succeeds and result is :confirmed(record) {
    @devices[id].journal == (old @devices)[id].journal + [record]
      and record is :sealed(made)
      and made.name == name
      and made.cut == cut
  }

  // The tablet is asked for this very seal, so a refusal is about the cut that was named.
  claim before Tablet.seal(asked, its_name, its_cut, it_certifies) {
    asked.id == id and its_name == name and its_cut == cut and it_certifies == certifies
  }

  // A running tablet's refusal is passed on as it is, and changes nothing.
  claim every Tablet.seal failed why { fails given and given == why }
  claim if fails { Tablet.seal failed _ and identical(self, old self) }
  claim (succeeds and result is :down) == ((old @devices)[id].tablet is none)
  claim if succeeds and result is :crashed(_) { (old @devices)[id].crashes_after is not none }

  var running = @devices[id].tablet.take() else return :down
  effects = running.seal(name, cut, certifies) catch refusal {
    @devices[id].tablet = running
    fail refusal
  }

  @confirm(running, effects)
}

fn Venue.confirm(edit self, take running: Tablet, take effects: Effects) -> Outcome {
  proved require has_stepped(self, running, effects)

  (id, record) = (running.id, effects.save[0])
  @carry_out(running, effects)
  if @is_up(id) { :confirmed(record) } else { :crashed(record) }
}

// A tablet is ahead of its journal until its step is saved. So it's taken from its device for the
// step, and this puts it back, unless it crashes while saving.
fn Venue.carry_out(edit self, take running: Tablet, take effects: Effects) {
  proved require has_stepped(self, running, effects)
  claim if @devices[running.id].tablet is not none {
    @devices[running.id].journal == running.ledger.added
  }

  claim if (old @devices)[running.id].crashes_after is none {
    @devices[running.id].tablet is not none
  }

  id = running.id
  if @devices[id].crashes_after is some(count) and not effects.save.is_empty() {
    @devices[id].journal.extend(effects.save.first_items(count))
    proof journal.start_can_be_replayed(
      running.ledger.added,
      @devices[id].journal.size,
      @devices.size,
      @entrant_count,
    )
    @devices[id].crashes_after = none
    @crash_count += 1
    return
  }

  @devices[id].journal.extend(effects.save)
  @devices[id].tablet = running
  for envelope in take effects.send { @network.send(envelope) }
}

pub fn Venue.crash(edit self, id: TabletId) {
  if @is_up(id) { @crash_count += 1 }
  @devices[id].tablet = none
  @devices[id].crashes_after = none
}

pub fn Venue.crash_in_next_save(edit self, id: TabletId, written: Size) {
  @devices[id].crashes_after = written
}

// A tablet that's running is crashed first.
pub fn Venue.restart(edit self, id: TabletId) {
  claim @devices[id].tablet is not none and @devices[id].journal == (old @devices)[id].journal

  @crash(id)
  @devices[id].tablet = Tablet.start(id, @devices.size, @entrant_count, @devices[id].journal)
}

pub fn Venue.tick(edit self) {
  for envelope in @network.advance() {
    var receiver = @devices[envelope.to].tablet.take() else continue
    effects = receiver.receive(envelope.from, envelope.message)
    @carry_out(receiver, effects)
  }

  // A tablet's own tick saves nothing, so it can stay on its device, which is quicker.
  for id in 0..@devices.size {
    edit running = @devices[id].tablet else continue
    effects = running.tick()
    for envelope in take effects.send { @network.send(envelope) }
  }
}

// Whether every two running tablets that are in contact hold the same edits and seals.
pub fn Venue.is_in_sync(self) -> Bool {
  claim if result {
    every id, device in @devices {
      if device.tablet is some(one)
          and @devices[head].tablet is some(hers)
          and @network.connects(id, head) {
        one.ledger.vector() == hers.ledger.vector()
          and one.ledger.seals.size == hers.ledger.seals.size
      }
    }
  }

  for id, device in @devices {
    one = device.tablet else continue
    for peer in 0..id {
      other = @devices[peer].tablet else continue
      if not @network.connects(id, peer) { continue }
      if one.ledger.seals.size != other.ledger.seals.size { return false }
      if one.ledger.vector() != other.ledger.vector() { return false }
      break  // That peer has already been compared with the rest of the group.
    }
  }

  true
}

// Lets time pass until the tablets are in sync. Returns false if `max_ticks` weren't enough.
pub fn Venue.sync(edit self, max_ticks: Size) -> Bool {
  claim result == @is_in_sync()

  for _ in 0..max_ticks {
    if @is_in_sync() { return true }
    @tick()
  }

  @is_in_sync()
}
