// A purge from start to end: a node starts a poll, sends it, each owner says which markers it
// allows, and the node purges those that they all do. src/purge.stet says why that's safe.
part of node

// This is in ticks.
const purge_interval = 10

type Polling { poll: Poll, resend_at: Int }

// Polls the owners of each arc in which this node has repaired markers.
pub fn Node.start_purge(edit self, now: Int) {
  for arc in @arcs_with_markers() { @start_poll(now, arc) }
}

// Gives up on the polls that have taken too long, starts any that the schedule has due, and asks
// the silent owners again.
fn Node.tick_polls(edit self, now: Int) {
  @polls.retain((_, polling) => now - polling.poll.started < time_limit)
  if @is_purge_due(now) { @purge_on_schedule(now) }
  for arc in @polls.keys() {
    if now >= @polls[arc].resend_at { @send_poll(now, arc) }
  }
}

// Every node merges and polls at the same ticks, so an owner has merged by the time it's asked.
fn Node.is_purge_due(self, now: Int) -> Bool {
  @rounds.current is not none and now % purge_interval == 0
}

// A poll that's under way isn't restarted, or on a slow network it might never have every answer.
fn Node.purge_on_schedule(edit self, now: Int) {
  arcs = @arcs_with_markers()
  @polls.retain((arc, _) => arcs.has(arc))
  for arc in arcs {
    if not @polls.has(arc) { @start_poll(now, arc) }
  }
}

// The arcs in which this node has repaired markers, in order.
fn Node.arcs_with_markers(self) -> List<KeyRange> {
  claim every arc in result { @ring.has_same_owners(arc) }

  var arcs = List<KeyRange>()
  while @replica.store.next_marked_key(arcs.last()?.to else 0) is some(key) {
    arcs.push(@ring.arc_around(key))
  }

  arcs
}

fn Node.start_poll(edit self, now: Int, arc: KeyRange) {
  proved require @ring.has_same_owners(arc)

  markers = @replica.store.repaired_markers(arc)
  @polls[arc] = Polling { poll: Poll(now, @ring.owners(arc.from), markers), resend_at: now }
  @send_poll(now, arc)
}

fn Node.send_poll(edit self, now: Int, arc: KeyRange) {
  @polls[arc].resend_at = now + retry_interval
  poll = @polls[arc].poll
  for owner in poll.silent_owners() { @send(owner, :ask_purge(arc, poll.started, poll.markers)) }
}

fn allowed(replica: Replica, markers: [Version]) -> List<Version> {
  proved require every marker in markers {
    replica.has_repaired(marker) or awaits_repair(replica.store.segments, marker)
  }

  // An owner allows a purge exactly when it's done repairing the marker, and has no older value.
  claim every marker: Version {
    result.has(marker)
      == (markers.has(marker)
        and not awaits_repair(replica.store.segments, marker)
        and not has_older_value(replica.store.segments, marker))
  }

  claim every marker in result { replica.attests(:cleared(replica.id, marker)) }

  markers.filter(marker => replica.store.objection(marker) is none)
}

fn Node.receive_allowed(
  edit self,
  from: NodeId,
  arc: KeyRange,
  poll_started: Int,
  markers: [Version],
) {
  proved require every marker in markers { @replica.has_heard(:cleared(from, marker)) }
  claim takes_only_approved(old self, self, from, arc, markers)
  claim repairs_nothing(old @replica.store.segments, @replica.store.segments)

  edit polling = @polls.get(arc) else return
  spec poll = polling.poll
  polling.poll.receive(from, poll_started, markers)
  approved = polling.poll.approved()
  prove every marker in approved { poll.is_approved_with(from, markers, marker) }
  prove every marker in approved {
    @replica.has_repaired(marker) and every owner: NodeId {
      if @ring.owns(owner, marker.key) { @replica.has_heard(:cleared(owner, marker)) }
    }
  }

  if polling.poll.silent_owners().is_empty() { _ = @polls.swap_remove(arc) }
  if not approved.is_empty() { @replica.purge(approved) }
}
