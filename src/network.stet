// A simulated network that loses, delays, reorders and repeats messages. A seed fixes all it does.
import random
import ./edits { TabletId }
import ./tablet { Envelope }

pub type Percent = Int where 0 <= it <= 100
pub type Delay = Int where it >= 1

// Each copy of a message takes from 1 to `max_delay` ticks.
pub data Conditions { loss: Percent = 0, repeat: Percent = 0, max_delay: Delay = 1 }

// `lost` and `delivered` count copies, so a message that's repeated is in them twice.
pub data Traffic { sent: Int = 0, repeated: Int = 0, lost: Int = 0, delivered: Int = 0 }

pub type Network {
  pub conditions: Conditions = Conditions {},
  pub readonly now: Size = 0,
  pub readonly traffic: Traffic = Traffic {},
  rng: random.Rng,
  // Tablets are in contact if they have the same number here. The main group's is 0.
  groups: List<Int>,
  last_group: Int = 0,
  // By the tick at which they arrive, which the longest delay would take past an Int.
  in_flight: Map<i128, List<Envelope>> = Map(),
  // Every message that was ever sent. It's only for proofs, and isn't stored.
  pub readonly history: ProofOnly<List<Envelope>> = proof_only([]),
}
  claim every _, due in @in_flight {
    every envelope in due { @history.has(envelope) }
  }

pub fn Network.new(tablet_count: Size, seed: Int) -> Network {
  Network { rng: random.new(seed), groups: List.filled(tablet_count, 0) }
}

pub fn Network.connects(self, a: TabletId, b: TabletId) -> Bool { @groups[a] == @groups[b] }

// Leaves these tablets in contact with each other, and with nobody else.
pub fn Network.split(edit self, tablets: [TabletId]) {
  @last_group += 1
  for id in tablets { @groups[id] = @last_group }
}

pub fn Network.join(edit self, tablets: [TabletId]) {
  for id in tablets { @groups[id] = 0 }
}

pub fn Network.send(edit self, take envelope: Envelope) {
  claim @history == old @history + [envelope]

  @history = proof_only(@history + [envelope])
  @traffic.sent += 1
  if @rng.below(100) < @conditions.repeat {
    @traffic.repeated += 1
    @launch(envelope)
  }

  @launch(envelope)
}

fn Network.launch(edit self, take envelope: Envelope) {
  proved require @history.has(envelope)

  if not @connects(envelope.from, envelope.to) or @rng.below(100) < @conditions.loss {
    @traffic.lost += 1
    return
  }

  due = i128(@now) + 1 + @rng.below(@conditions.max_delay)
  @in_flight.get_or_insert(due, []).push(envelope)
}

// Moves on one tick, and returns what arrives. A message needs contact at both ends of its trip.
pub fn Network.advance(edit self) -> List<Envelope> {
  // The network never makes a message up, or alters one.
  claim @history == old @history and every envelope in result { @history.has(envelope) }

  @now += 1
  var arriving = @in_flight.swap_remove(@now) else return []
  due_count = arriving.size
  arriving.retain(envelope => @connects(envelope.from, envelope.to))
  @traffic.lost += due_count - arriving.size
  @traffic.delivered += arriving.size
  @rng.shuffle(edit arriving)
  arriving
}
