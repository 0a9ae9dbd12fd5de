import ./run { Run }
import ./samples { marker, value }

fn new_session() -> Session { Session(KeyRange { from: 0, to: 10 }, [0, 1, 2]) }

fn offer(entries: [Entry]) -> Reply { :offer(Offer.of(Run.of(entries))) }

test "only the differences are fetched and delivered" {
  var session = new_session()
  expect session.receive(0, offer([value(1, 1), value(2, 2)])) == :waiting
  expect session.receive(1, offer([value(1, 1), marker(2, 3)])) == :waiting
  expect session.receive(2, offer([value(1, 1), marker(2, 3), value(3, 4)])) == :next_phase
  expect session.unanswered.size == 2
  expect session.unanswered[1] == :fetch([2]) and session.unanswered[2] == :fetch([3])

  expect session.receive(1, :entries([marker(2, 3)])) == :waiting
  expect session.receive(2, :entries([value(3, 4)])) == :next_phase
  expect session.unanswered[0] == :deliver([marker(2, 3), value(3, 4)])
  expect session.unanswered[1] == :deliver([value(3, 4)])
  expect session.unanswered[2] == :deliver([])

  for owner in 0..2 { expect session.receive(owner, :stored) == :waiting }
  expect session.receive(2, :stored)
    == :ended(:committed(Totals { keys_compared: 3, entries_delivered: 3 }))
}

test "a repeated or stray reply doesn't stand in for a missing one" {
  var session = new_session()
  expect session.receive(2, :stored) == :waiting
  for owner in [0, 0, 1, 7] { expect session.receive(owner, offer([])) == :waiting }
  expect session.receive(2, offer([])) == :next_phase

  for owner in [0, 1, 1, 7] { expect session.receive(owner, :stored) == :waiting }
  expect session.receive(2, each(offer([]), :busy)) == :waiting
  expect session.unanswered.keys() == [2]
}

test "a busy owner fails the session" {
  var session = new_session()
  expect session.receive(1, :busy) == :ended(:failed(:busy(1)))
}
