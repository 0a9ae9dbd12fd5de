// Which piece of an arc is due for repair, and when. The arc's first owner keeps this on disk.
import ./entry { Key }
import ./ring { KeyRange }
import ./segment { SessionId }
import ./session { Outcome }

pub type Interval = u32 where it >= 1
pub type PieceSize = u32 where it >= 1

// With no size, a piece is a whole arc.
pub data Schedule { interval: Interval, piece_size: PieceSize? = none }

pub data Attempt { session: SessionId, started: Int }

// A round that hasn't finished, and may not have begun.
pub data Round {
  schedule: Schedule,
  // The keys before this piece are done.
  piece: KeyRange,
  due: Int,
  running: Attempt? = none,
  failures: Int = 0,
  // When its first committed session started.
  time: Int? = none,
}

pub type Rounds {
  pub readonly arc: KeyRange,
  pub readonly finished: Int = 0,
  // The time of the last round that finished.
  pub readonly repaired_as_of: Int? = none,
  // This is none while the schedule is off.
  pub readonly current: Round? = none,
  schedule_set_at: Int = 0,
}
  claim every method { @arc == old @arc }
  claim if @current is some(round) { @arc.from <= round.piece.from and round.piece.to <= @arc.to }
  // No piece starts before it's due, or is due before its round's time.
  claim if @current is some(round) and round.running is some(attempt) {
    round.due <= attempt.started
  }
  claim if @current is some(round) and round.time is some(time) { time <= round.due }
  claim if @current is some(round) { (round.time is none) == (round.piece.from == @arc.from) }

// The last round, or the part of this one that's done, has repaired the key as of this tick.
pub spec fn Rounds.vouches_for(self, key: Key, tick: Int) -> Bool {
  @arc.has(key)
    and ((@repaired_as_of is some(as_of) and tick <= as_of)
      or (@current is some(round)
        and round.time is some(time)
        and tick <= time
        and key < round.piece.from))
}

pub fn Rounds.new(arc: KeyRange) -> Rounds { Rounds { arc } }

// Drops any unfinished round. With no schedule, there are no more.
pub fn Rounds.set_schedule(edit self, now: Int, schedule: Schedule?) {
  claim @finished == old @finished and @repaired_as_of == old @repaired_as_of
  claim @current?.schedule == schedule
  claim if @current is some(round) {
    round.due == now + round.schedule.interval
      and round.failures == 0
      and round.running is none
      and round.time is none
  }

  @schedule_set_at = now
  @current = schedule.map(given => round_after(now, given, @arc))
}

pub fn Rounds.due_piece(self, now: Int) -> KeyRange? {
  round = try @current
  if round.running is none and now >= round.due { round.piece } else { none }
}

pub fn Rounds.start_piece(edit self, now: Int, session: SessionId) {
  require @due_piece(now) is not none

  if edit @current is some(round) { round.running = Attempt { session, started: now } }
}

// Only the running piece's session counts, and not a typed one or one from a dropped round.
pub fn Rounds.end_session(edit self, now: Int, session: SessionId, outcome: Outcome) {
  require if @current?.running is some(attempt) { attempt.started <= now }
  claim (old @current)?.running?.session == session or self == old self
  claim @current?.running?.session != session

  // Only a commit counts, for just its piece, and as of no later than it started.
  claim every key: Key, tick: Int {
    if @vouches_for(key, tick) and not (old self).vouches_for(key, tick) {
      outcome is :committed(_)
        and old @current is some(round)
        and round.piece.has(key)
        and round.running is some(attempt)
        and tick <= attempt.started
    }
  }

  round = @current else return
  attempt = round.running else return
  if attempt.session != session { return }

  if outcome is :failed(_) {
    failures = round.failures + 1
    @current = Round { ..round, due: now + retry_delay(failures), running: none, failures }
    return
  }

  schedule = round.schedule
  time = round.time else attempt.started
  if round.piece.to < @arc.to {
    @current = Round { schedule, piece: piece_from(round.piece.to, schedule, @arc), due: now, time }
  } else {
    @finished += 1
    @repaired_as_of = time
    @current = round_after(time, schedule, @arc)
  }
}

pub fn Rounds.is_overdue(self, now: Int) -> Bool {
  round = @current else return false
  since = max(@schedule_set_at, @repaired_as_of else @schedule_set_at)
  now - since > 2 * Int(round.schedule.interval)
}

fn round_after(time: Int, schedule: Schedule, arc: KeyRange) -> Round {
  Round { schedule, piece: piece_from(arc.from, schedule, arc), due: time + schedule.interval }
}

fn piece_from(from: Key, schedule: Schedule, arc: KeyRange) -> KeyRange {
  size = schedule.piece_size else return KeyRange { from, to: arc.to }
  KeyRange { from, to: from + min(Int(size), arc.to - from) }
}

table retry_delay(failures_in_a_row: Int) -> Int {
  1    => 10
  2    => 20
  3    => 40
  4    => 80
  else => 160
}
