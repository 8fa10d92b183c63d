// Runs the tablets over the simulated network, and crashes and restarts them.
import ./edits { EntrantId, TabletId }
import ./journal { Record }
import ./network { Network }
import ./tablet { Effects, Refusal, Tablet }

// One physical tablet. Only `journal` survives a crash.
pub data Device {
  tablet: Tablet?,  // This is none while it's down.
  journal: List<Record> = [],
  // If this is set, its next save crashes after writing at most this many records.
  crashes_after: Size? = none,
}

// What the judge at a tablet sees. After `crashed`, the record may or may not have been saved.
pub type Outcome = confirmed(Record) | refused(Refusal) | down | crashed

pub type Venue {
  pub network: Network,
  pub readonly devices: List<Device>,
  pub readonly crash_count: Int = 0,
  entrant_count: Size,
}

pub fn Venue.new(tablet_count: Size, entrant_count: Size, seed: Int) -> Venue {
  devices = List.filled_by(tablet_count, id => Device {
    tablet: Tablet.start(id, tablet_count, entrant_count, []),
  })

  Venue { network: Network.new(tablet_count, seed), devices, entrant_count }
}

pub fn Venue.is_up(self, id: TabletId) -> Bool { @devices[id].tablet is not none }

pub fn Venue.enter_score(
  edit self,
  id: TabletId,
  judge: TabletId,
  entrant: EntrantId,
  points: Int,
) -> Outcome {
  edit running = @devices[id].tablet else return :down
  @confirm(id, running.enter_score(judge, entrant, points))
}

pub fn Venue.seal(edit self, id: TabletId, name: Str, cut: [Size]) -> Outcome {
  edit running = @devices[id].tablet else return :down
  effects = running.seal(name, cut) catch refusal { return :refused(refusal) }
  @confirm(id, effects)
}

fn Venue.confirm(edit self, id: TabletId, take effects: Effects) -> Outcome {
  record = effects.save[0]
  @carry_out(id, effects)
  if @is_up(id) { :confirmed(record) } else { :crashed }
}

fn Venue.carry_out(edit self, id: TabletId, take effects: Effects) {
  if @devices[id].crashes_after is some(count) and not effects.save.is_empty() {
    @devices[id].journal.extend(effects.save.first_items(count))
    @crash(id)
    return
  }

  @devices[id].journal.extend(effects.save)
  for envelope in take effects.send { @network.send(envelope) }
}

pub fn Venue.crash(edit self, id: TabletId) {
  if @is_up(id) { @crash_count += 1 }
  @devices[id].tablet = none
  @devices[id].crashes_after = none
}

pub fn Venue.crash_in_next_save(edit self, id: TabletId, written: Size) {
  @devices[id].crashes_after = written
}

// A tablet that's running is crashed first.
pub fn Venue.restart(edit self, id: TabletId) {
  @crash(id)
  @devices[id].tablet = Tablet.start(id, @devices.size, @entrant_count, @devices[id].journal)
}

pub fn Venue.tick(edit self) {
  for envelope in @network.advance() {
    edit receiver = @devices[envelope.to].tablet else continue
    @carry_out(envelope.to, receiver.receive(envelope.from, envelope.message))
  }

  for id in 0..@devices.size {
    edit running = @devices[id].tablet else continue
    @carry_out(id, running.tick())
  }
}

// Whether every two running tablets that are in contact hold the same edits and seals.
pub fn Venue.is_in_sync(self) -> Bool {
  for id, device in @devices {
    one = device.tablet else continue
    for peer in 0..id {
      other = @devices[peer].tablet else continue
      if not @network.connects(id, peer) { continue }
      if one.ledger.seals.size != other.ledger.seals.size { return false }
      if one.ledger.vector() != other.ledger.vector() { return false }
      break  // That peer has already been compared with the rest of the group.
    }
  }

  true
}

// Lets time pass until the tablets are in sync. Returns false if `max_ticks` weren't enough.
pub fn Venue.sync(edit self, max_ticks: Size) -> Bool {
  for _ in 0..max_ticks {
    if @is_in_sync() { return true }
    @tick()
  }

  @is_in_sync()
}
