import ./session { Totals }

const commit = Outcome.committed(Totals { keys_compared: 0, entries_delivered: 0 })
const failure = Outcome.failed(:coordinator_crashed)

// A session's number is the tick when it started.
fn session_at(tick: Int) -> SessionId { SessionId { coordinator: 0, number: tick } }

// The pieces are 5..7, 7..9 and 9..10, and the first is due at 103.
fn three_pieces() -> Rounds {
  var rounds = Rounds(KeyRange { from: 5, to: 10 })
  rounds.set_schedule(3, Schedule { interval: 100, piece_size: 2 })
  rounds
}

fn Rounds.attempt(edit self, started: Int, ended: Int, outcome: Outcome) {
  @start_piece(started, session_at(started))
  @end_session(ended, session_at(started), outcome)
}

fn Rounds.next(self) -> Text {
  @current.map(round => "{round.piece} at {round.due}") else "off"
}

test "a round goes piece by piece, and is timed from its first committed session" {
  var rounds = three_pieces()
  expect rounds.due_piece(102) is none and rounds.due_piece(103) == KeyRange { from: 5, to: 7 }

  rounds.attempt(103, 105, failure)
  rounds.attempt(120, 124, commit)
  expect rounds.next() == "7..9 at 124"

  rounds.attempt(124, 130, commit)
  expect rounds.next() == "9..10 at 130" and rounds.finished == 0 and rounds.repaired_as_of is none

  rounds.attempt(130, 134, commit)
  expect rounds.next() == "5..7 at 220" and rounds.finished == 1 and rounds.repaired_as_of == 120
}

test "a round that ends late leaves the next one due, and missed ones aren't made up" {
  var rounds = three_pieces()
  for tick in [103, 500, 900] { rounds.attempt(tick, tick + 4, commit) }
  expect rounds.next() == "5..7 at 203"

  for tick in [904, 908, 912] { rounds.attempt(tick, tick + 4, commit) }
  expect rounds.next() == "5..7 at 1004"
}

test "the wait after a failure doubles up to 160 ticks, until a commit" {
  var rounds = three_pieces(), now = 103
  for wait in [10, 20, 40, 80, 160, 160, 160] {
    rounds.attempt(now, now + 2, failure)
    now += 2 + wait
    expect rounds.next() == "5..7 at {now}"
  }

  expect rounds.current?.failures == 7
  rounds.attempt(1000, 1004, commit)
  rounds.attempt(1004, 1006, failure)
  expect rounds.next() == "7..9 at 1016" and rounds.current?.failures == 1
}

test "either command drops the unfinished round, and its session counts for nothing" {
  var rounds = three_pieces()
  for tick in [103, 107, 111, 203] { rounds.attempt(tick, tick + 4, commit) }
  rounds.attempt(207, 209, failure)
  rounds.start_piece(219, session_at(219))
  if each(false, true) {
    rounds.set_schedule(220, none)
    expect rounds.due_piece(9999) is none and not rounds.is_overdue(9999)
  }

  rounds.set_schedule(220, Schedule { interval: 1 })
  expect rounds.next() == "5..10 at 221" and rounds.current?.failures == 0
  expect rounds.finished == 1 and rounds.repaired_as_of == 103

  rounds.start_piece(221, session_at(221))
  before = rounds
  rounds.end_session(223, session_at(219), each(commit, failure))
  expect rounds == before
}

test "an arc is overdue after two intervals, from its last round or the schedule's setting" {
  var rounds = three_pieces()
  expect not rounds.is_overdue(203) and rounds.is_overdue(204)

  for tick in [103, 107, 111] { rounds.attempt(tick, tick + 4, commit) }
  expect not rounds.is_overdue(303) and rounds.is_overdue(304)

  rounds.set_schedule(400, Schedule { interval: 10 })
  expect not rounds.is_overdue(420) and rounds.is_overdue(421)
}

test "the largest schedule fits the last keys that an Int can count" {
  arc = KeyRange { from: Int.max_value() - 3, to: Int.max_value() }
  var rounds = Rounds(arc)
  rounds.set_schedule(1, Schedule { interval: u32.max_value(), piece_size: u32.max_value() })
  expect rounds.next() == "{arc} at 4294967296"
  expect not rounds.is_overdue(8589934591) and rounds.is_overdue(8589934592)
}
