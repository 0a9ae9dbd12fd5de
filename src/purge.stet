// A poll in which a node asks an arc's owners which of its repaired deletion markers it may purge.
//
// An answer stays true, so a late one is as good as a fresh one. An owner that has repaired a
// marker has dropped the older unrepaired values, and refuses copies of them. Any that remain are
// repaired, and repaired data is never sent. So once an owner has none, it never gets one again.
// The answer is the fact `cleared` in src/fact.stet, and the claims on Replica prove all this.
import ./entry { NodeId, Version }

pub type Poll {
  pub readonly owners: List<NodeId>,
  pub readonly markers: List<Version>,
  // The markers that each owner has no objection to.
  pub readonly answers: Map<NodeId, Set<Version>> = Map(),
}

pub fn Poll.new(take owners: List<NodeId>, take markers: List<Version>) -> Poll {
  claim result.owners == old owners and result.markers == old markers and result.answers.is_empty()

  Poll { owners, markers }
}

pub fn Poll.receive(edit self, from: NodeId, allowed: [Version]) {
  claim @answers.get(from) is some(answer) and every marker in answer { allowed.has(marker) }
  claim every other: NodeId {
    other == from or @answers.get(other) == (old @answers).get(other)
  }

  claim every owner: NodeId, marker: Version {
    @has_allowed(owner, marker)
      == if owner == from { allowed.has(marker) } else { (old self).has_allowed(owner, marker) }
  }

  @answers[from] = Set.of(allowed)
}

pub spec fn Poll.has_allowed(self, owner: NodeId, marker: Version) -> Bool {
  @answers.get(owner) is some(answer) and answer.has(marker)
}

// Counting this answer, every owner has allowed the marker.
pub spec fn Poll.is_approved_with(self, from: NodeId, answer: [Version], marker: Version) -> Bool {
  @markers.has(marker) and every owner in @owners {
    if owner == from { answer.has(marker) } else { @has_allowed(owner, marker) }
  }
}

pub fn Poll.silent_owners(self) -> List<NodeId> { @owners.filter(owner => not @answers.has(owner)) }

pub fn Poll.approved(self) -> List<Version> {
  // A marker is approved exactly when every owner has allowed it.
  claim every marker: Version {
    result.has(marker)
      == (@markers.has(marker) and every owner in @owners { @has_allowed(owner, marker) })
  }

  @markers.filter(
    marker => @owners.all(owner => @answers.get(owner) is some(answer) and answer.has(marker))
  )
}
