import ./edits { Vector }
import ./network { Conditions }

fn Venue.vector_at(self, id: Size) -> Vector? { @devices[id].tablet?.ledger.vector() }

test "edits that were made apart reach everyone over a rough network" (seed: Int) {
  var venue = Venue.new(3, 1, seed)
  venue.set_conditions(Conditions { loss: 50, repeat: 50, max_delay: 8 })
  venue.split([2])
  for id in 0..3 { expect venue.enter_score(id, id, 0, 5) is :confirmed(_) }
  expect venue.sync(1000)
  expect venue.vector_at(0) == [1, 1, 0] and venue.vector_at(2) == [0, 0, 1]

  venue.join([2])
  expect venue.sync(1000)
  for id in 0..3 { expect venue.vector_at(id) == [1, 1, 1] }
}

test "a tablet that's down takes no score, and restarts with what it had confirmed" {
  var venue = Venue.new(2, 1, 1)
  expect venue.enter_score(1, 1, 0, 5) is :confirmed(_)
  venue.crash(1)
  expect venue.enter_score(1, 1, 0, 6) == :down
  venue.restart(1)
  expect venue.vector_at(1) == [0, 1]
}

test "an edit that's cut short by a crash spreads only if it was saved" {
  written = each(0, 1)
  var venue = Venue.new(2, 1, 1)
  venue.crash_in_next_save(1, written)
  expect venue.enter_score(1, 1, 0, 5) is :crashed(_)
  for _ in 0..5 { venue.tick() }
  expect venue.vector_at(0) == [0, 0]

  venue.restart(1)
  expect venue.sync(100)
  expect venue.vector_at(0) == [0, written] and venue.crash_count == 1
}

test "a crash partway through a batch keeps its start, and the rest is fetched again" {
  var venue = Venue.new(2, 1, 1)
  venue.split([1])
  for points in 0..3 { _ = venue.enter_score(0, 0, 0, points) }
  _ = venue.seal(0, "final", [3, 0])
  venue.join([1])
  venue.crash_in_next_save(1, 2)
  expect venue.sync(100) and not venue.is_up(1)

  venue.restart(1)
  expect venue.vector_at(1) == [2, 0]
  expect venue.sync(100)
  expect venue.devices[1].journal == venue.devices[0].journal
}

test "syncing gives up if every message is lost" {
  var venue = Venue.new(2, 1, 1)
  venue.set_conditions(Conditions { loss: 100 })
  _ = venue.enter_score(0, 0, 0, 5)
  expect not venue.sync(50) and venue.network.now == 50
}

test "the others sync while the head judge is down" {
  var venue = Venue.new(3, 1, 1)
  venue.crash(0)
  _ = venue.enter_score(2, 2, 0, 5)
  expect not venue.is_in_sync()
  expect venue.sync(100) and venue.vector_at(1) == [0, 0, 1]
}

test "a signature that's cut short by a crash spreads only if it was saved" {
  written = each(0, 1)
  var venue = Venue.new(2, 1, 1)
  _ = venue.enter_score(1, 1, 0, 5)
  venue.crash_in_next_save(1, written)
  expect venue.sign(1) is :crashed(_)
  expect venue.sign(1) == :down

  venue.restart(1)
  expect venue.sync(100) and venue.vector_at(0) == [0, 1 + written]
}

test "a refusal to sign saves nothing, so a crash waits for the next save" {
  var venue = Venue.new(2, 1, 1)
  venue.crash_in_next_save(1, 0)
  expect venue.sign(1) fails flaws and flaws == Flaws { blanks: [0] }
  expect venue.enter_score(1, 1, 0, 5) is :crashed(_)
}
