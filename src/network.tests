import ./segment { SessionId }

// Sends messages numbered from 0 to 999, and returns the numbers in the order that they arrive.
fn arrivals(edit network: Network, from: NodeId, to: NodeId) -> List<Int> {
  for number in 0..1000 {
    network.send(0, Envelope { from, to, message: :abort(SessionId { coordinator: 0, number }) })
  }

  var numbers = List<Int>()
  for now in 1..=Int(network.faults.delay) {
    for envelope in network.take_arrivals(now) {
      if envelope.message is :abort(id) { numbers.push(id.number) }
    }
  }

  numbers
}

test "a healthy network delivers everything in order" {
  var network = Network(1)
  numbers = arrivals(edit network, 0, 1)
  expect numbers.size == 1000 and numbers.is_sorted()
}

test "a faulty network loses, repeats and reorders" {
  var network = Network(1)
  network.faults = Faults { drop: 30, duplicate: 20, delay: 5 }
  numbers = arrivals(edit network, 0, 1)
  expect 250 < network.lost < 350 and Set.of(numbers).size == 1000 - network.lost
  expect numbers.size > 1000 - network.lost and not numbers.is_sorted()
}

test "an isolated node reaches only itself" {
  var network = Network(1)
  network.isolated.add(1)
  expect arrivals(edit network, 0, 1).is_empty() and arrivals(edit network, 1, 0).is_empty()
  expect arrivals(edit network, 1, 1).size == 1000
}
