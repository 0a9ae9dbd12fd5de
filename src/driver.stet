// Carries out a script's commands on a cluster.
import ./cluster { Cluster, CancelRefusal }
import ./entry { Key, NodeId }
import ./report
import ./ring { KeyRange }
import ./script { Command, SessionName }

// Returns what to print. A command that needs a node that's down is refused, which is something
// that happens in a cluster and not a mistake in the script.
pub fn perform(edit cluster: Cluster, command: Command) -> Text {
  var output = ""
  match command {
    :write(keys, value, on) => for piece in cluster.ring.split(keys) {
      owner = choose_owner(cluster, piece, on, edit output) else continue
      for key in piece.from..piece.to {
        entry = cluster.write(owner, key, value)
        if cluster.is_beaten(entry) { output.add(warning_text(key, owner)) }
      }
    }
    :get(keys) => for key in keys.from..keys.to { output.add(report.read(cluster, key)) }
    :repair(keys, on) => for piece in cluster.ring.split(keys else cluster.ring.all_keys()) {
      // With a node and no keys, it repairs just what that node owns.
      if keys is none and on is some(id) and not cluster.ring.owners(piece.from).has(id) {
        continue
      }

      owner = choose_owner(cluster, piece, on, edit output) else continue
      cluster.start_repair(owner, piece)
    }
    :cancel(name) => if cancel(edit cluster, name) is some(refusal) {
      output = cancel_refusal_text(name, refusal)
    }
    :merge(on) => for id in choose_nodes(cluster, on, edit output) { cluster.merge_all(id) }
    :purge(on) => for id in choose_nodes(cluster, on, edit output) { cluster.start_purge(id) }
    :schedule(schedule) => cluster.set_schedule(schedule)
    :crash(id) => cluster.crash(id)
    :restart(id) => cluster.restart(id)
    :isolate(id) => cluster.isolate(id)
    :rejoin(id) => cluster.rejoin(id)
    :skew(id, ticks) => cluster.skews[id] = ticks
    :network(faults) => cluster.set_faults(faults)
    :wait(ticks) => cluster.wait(ticks)
    :show(:status) => output = report.status(cluster)
    :show(:sessions) => output = report.sessions(cluster)
    :show(:all_sessions) => output = report.sessions(cluster, lists_all: true)
    :show(:backlog) => output = report.backlog(cluster)
    :show(:markers) => output = report.markers(cluster)
    :show(:segments) => output = report.segments(cluster)
    :show(:schedule) => output = report.schedule(cluster)
  }

  output
}

fn warning_text(key: Key, writer: NodeId) -> Text {
  "Warning: the write to key {key} on n{writer} loses to an earlier one with a later stamp\n"
}

fn cancel(edit cluster: Cluster, name: SessionName) -> CancelRefusal? {
  :id(id) = name else return :not_started
  cluster.cancel(id)
}

fn cancel_refusal_text(session: SessionName, refusal: CancelRefusal) -> Text {
  match refusal {
    :not_started => "Refused: there's no session {session}\n"
    :over => "Refused: {session} is over\n"
    :committed => "Refused: {session} has committed\n"
  }
}

// The named node, or else the first owner that's up. If there's none, it says why.
fn choose_owner(cluster: Cluster, keys: KeyRange, named: NodeId?, edit output: Text) -> NodeId? {
  owners = cluster.ring.owners(keys.from)
  id = named else cluster.live_owner(keys.from) else {
    output.add("Refused for keys {keys}: every owner is down\n")
    return none
  }

  if owners.has(id) and not cluster.down.has(id) { return id }
  output.add(
    "Refused for keys {keys}: n{id} {if owners.has(id) { "is down" } else { "isn't an owner" }}\n"
  )
  none
}

// The named node, or else all that are up.
fn choose_nodes(cluster: Cluster, named: NodeId?, edit output: Text) -> List<NodeId> {
  id = named else return List
    .filled_by(cluster.ring.nodes, i => NodeId(i))
    .filter(i => not cluster.down.has(i))
  if not cluster.down.has(id) { return [id] }
  output.add("Refused: n{id} is down\n")
  []
}
