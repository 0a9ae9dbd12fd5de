// A node as the coordinator of sessions: it starts them, takes their replies, and decides them.
part of node

// What a coordinator saves about a session. Once it has an outcome, that never changes.
pub data Record { range: KeyRange, started: Int, is_scheduled: Bool, outcome: Outcome? = none }

type Running { session: Session, resend_at: Int }

pub fn Node.start_repair(
  edit self,
  now: Int,
  range: KeyRange,
  is_scheduled: Bool = false,
) -> SessionId {
  claim @history.get(result) == Record { range, started: now, is_scheduled }
  claim starts_only_at(old @history, @history, now)

  if not @ring.is_in_one_arc(range) { panic("a session's range is in one arc") }

  // The record is saved before anything is sent, so a restart can't use the number again.
  id = SessionId { coordinator: @id, number: @history.size + 1 }
  @history[id] = Record { range, started: now, is_scheduled }
  @running[id] = Running { session: Session(range, @ring.owners(range.from)), resend_at: now }
  @send_requests(now, id)
  id
}

fn Node.send_requests(edit self, now: Int, id: SessionId) {
  @running[id].resend_at = now + retry_interval
  for owner, request in @running[id].session.unanswered {
    @outbox.push(Envelope { from: @id, to: owner, message: :request(id, request) })
  }
}

// Gives up on the sessions that have taken too long, and repeats the others' unanswered requests.
fn Node.tick_sessions(edit self, now: Int) {
  for id in @running.keys() {
    if now - @history[id].started >= time_limit {
      @decide(now, id, :failed(:timed_out(@running[id].session.unanswered.keys().sorted())))
    } else if now >= @running[id].resend_at {
      @send_requests(now, id)
    }
  }
}

fn Node.receive_reply(edit self, now: Int, from: NodeId, id: SessionId, take reply: Reply) {
  proved require every fact: Fact {
    if reply_states(from, id, reply, fact) { @replica.has_heard(fact) }
  }

  claim identical(@replica, old @replica)

  edit running = @running.get(id) else return
  progress = running.session.receive(from, reply)
  spec session = running.session
  prove every version: Version {
    if session.newest.get(version.key) == version.stamp {
      any owner, _ in session.offers { session.recalls(id, :had(owner, id, version)) }
    }
  }

  @plans = proof_only(
    if session.has_every_offer() { @plans.with_entry(id, session.newest) } else { @plans }
  )
  match progress {
    :waiting => {}
    :next_phase => @send_requests(now, id)
    :ended(outcome) => @decide(now, id, outcome)
  }
}

// The owners are told once. One that doesn't hear asks until it does.
fn Node.decide(edit self, now: Int, id: SessionId, take outcome: Outcome) {
  require @history.get(id) is some(record) and record.outcome is none
  proved require if outcome is :committed(_) { @is_confirmed(id) }
  claim @history.get(id)?.outcome == old outcome
  claim every other: SessionId {
    other == id or @history.get(other) == (old @history).get(other)
  }

  @save_outcome(now, id, outcome)
  for owner in @ring.owners(@history[id].range.from) { @tell_outcome(id, owner) }
}

fn Node.save_outcome(edit self, now: Int, id: SessionId, take outcome: Outcome) {
  require @history.get(id) is some(record) and record.outcome is none
  proved require if outcome is :committed(_) { @is_confirmed(id) }

  _ = @running.swap_remove(id)
  @rounds.end_session(now, id, outcome)
  @history[id].outcome = outcome
}

fn Node.tell_outcome(edit self, id: SessionId, to: NodeId) {
  // An owner is told to commit only once that outcome is saved.
  claim every sent in @outbox {
    (old @outbox).has(sent)
      or (sent.message is :commit(_)) == (@history[id].outcome is some(:committed(_)))
  }

  match @history[id].outcome {
    none => {}
    some(:committed(_)) => @send(to, :commit(id))
    some(:failed(_)) => @send(to, :abort(id))
  }
}

// No owner can have promoted a session that has no saved outcome, so it's safe to fail those.
pub fn Node.restart(edit self, now: Int) {
  claim every id, was in old @history {
    if was.outcome is none { @history.get(id)?.outcome == :failed(:coordinator_crashed) }
  }

  ids = @history.keys()
  for at, id in ids {
    invariant keeps_records(old @history, @history)
    invariant every other, was in old @history {
      if was.outcome is none {
        @history.get(other)?.outcome == :failed(:coordinator_crashed)
          or (@history.get(other) == was and not ids[..at].has(other))
      }
    }

    if @history[id].outcome is none { @decide(now, id, :failed(:coordinator_crashed)) }
  }
}

// Fails a session of this node's, unless it has an outcome already. The caller tells the owners.
pub fn Node.cancel(edit self, now: Int, id: SessionId) {
  claim @outcome(id) == ((old self).outcome(id) else :failed(:cancelled))
  claim every other: SessionId {
    other == id or @history.get(other) == (old @history).get(other)
  }

  claim identical(@replica, old @replica)

  if @history[id].outcome is none { @save_outcome(now, id, :failed(:cancelled)) }
}
