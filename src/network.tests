fn numbered(number: Size, from: Size = 0, to: Size = 1) -> Envelope {
  Envelope { from, to, message: :have([], number) }
}

// Sends messages numbered from 0 to 999, and returns their numbers as they arrive.
fn arrivals(conditions: Conditions, seed: Int = 1) -> List<Size> {
  var network = Network.new(2, seed), numbers = List<Size>()
  network.conditions = conditions
  for number in 0..1000 { network.send(numbered(number)) }
  for _ in 0..conditions.max_delay {
    for envelope in network.advance() {
      if envelope.message is :have(_, number) { numbers.push(number) }
    }
  }

  Traffic { sent, repeated, lost, delivered } = network.traffic
  expect delivered == numbers.size and sent + repeated == lost + delivered
  numbers
}

test "delays reorder messages, and lose none" {
  numbers = arrivals(Conditions { max_delay: 9 })
  expect not numbers.is_sorted()
  expect numbers.sorted() == List.filled_by(1000, number => number)
}

test "messages are lost and repeated about as often as asked" {
  expect arrivals(Conditions { loss: 100 }).is_empty()
  expect arrivals(Conditions { repeat: 100 }).size == 2000
  expect 650 < arrivals(Conditions { loss: 30 }).size < 750
}

test "the seed fixes what happens" {
  rough = Conditions { loss: 30, repeat: 30, max_delay: 5 }
  expect arrivals(rough, 7) == arrivals(rough, 7) and arrivals(rough, 7) != arrivals(rough, 8)
}

test "a split cuts off messages that are on their way, but not those within a group" {
  var network = Network.new(3, 1)
  network.send(numbered(0))
  network.split([1, 2])
  network.send(numbered(1, from: 2))
  expect network.advance() == [numbered(1, from: 2)]

  network.send(numbered(2))
  network.join([1])
  network.send(numbered(3))
  expect network.advance() == [numbered(3)]
}
