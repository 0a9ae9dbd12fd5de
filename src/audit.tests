// The audit is shown disks that break each rule, since the nodes never give it one.
import ./ring { KeyRange }
import ./run { Run }
import ./samples { marker, value }

fn new_audit() -> Audit { Audit(Ring { nodes: 2, owners_per_key: 2, keys: 10 }) }

fn made(id: Int, label: Label, entries: [Entry]) -> Segment {
  Segment { id, label, run: Run.of(entries) }
}

test "data may be repaired only after every owner has had that very write" {
  var audit = new_audit()
  audit.observe(1, [made(1, :unrepaired, [value(1, 1), value(2, 3)])])
  audit.observe(0, [made(1, :repaired, [value(1, 1)])])
  expect audit.observe(0, [made(2, :repaired, [value(1, 1), value(2, 2)])]) fails Violation {
    breach: :repaired_too_soon,
    node: 0,
    key: 2,
  }
}

test "an entry may only give way to a newer one" {
  var audit = new_audit()
  audit.observe(0, [made(1, :unrepaired, [value(1, 1)])])
  audit.observe(0, [made(2, :unrepaired, [value(1, 3)])])
  expect audit.observe(0, [made(3, :unrepaired, [value(1, 2)])]) fails Violation {
    breach: :lost,
    ..,
  }
}

test "a merge may not mix labels or lose an entry" {
  var audit = new_audit()
  for node in 0..2 { audit.observe(node, [made(1, :unrepaired, [value(1, 1)])]) }
  audit.observe(0, [made(2, :repaired, [value(1, 1)]), made(3, :unrepaired, [value(2, 2)])])

  var mixing = copy audit
  mixed = made(4, each(Label.repaired, :unrepaired), [value(1, 1), value(2, 2)])
  expect mixing.observe_merge(0, [mixed]) fails Violation { breach: :mixed_labels, .. }
  expect audit.observe_merge(0, [made(2, :repaired, [value(1, 1)])]) fails Violation {
    breach: :lost,
    ..,
  }
}

// Both nodes have had a marker for key 1, and n0 has repaired it. n1 now has these segments.
fn audit_before_purge(on_n1: [Segment]) -> Audit {
  var audit = new_audit()
  for node in 0..2 { audit.observe(node, [made(1, :unrepaired, [marker(1, 5)])]) }
  audit.observe(0, [made(2, :repaired, [marker(1, 5)])])
  audit.observe(1, on_n1)
  audit
}

test "a purge has to wait for every owner to repair the marker" {
  var audit = audit_before_purge([made(2, :unrepaired, [marker(1, 5)])])
  expect audit.observe(0, []) fails Violation { breach: :purged_too_soon, .. }
}

test "a purge has to wait for every owner to drop the older value" {
  var audit =
    audit_before_purge([made(2, :repaired, [marker(1, 5)]), made(3, :unrepaired, [value(1, 4)])])
  expect audit.observe(0, []) fails Violation { breach: :purged_over_value, .. }
}

test "after a purge, only newer values may arrive" {
  var audit = audit_before_purge([made(2, :repaired, [marker(1, 5)])])
  for node in 0..2 { audit.observe(node, []) }
  expect audit.purges == 2
  audit.observe(0, [made(3, :unrepaired, [value(1, 6)])])
  expect audit.observe(1, [made(3, :unrepaired, [value(1, 4)])]) fails Violation {
    breach: :came_back,
    ..,
  }
}

test "a purge has to wait while an owner has the older value in its buffer" {
  var audit = audit_before_purge([made(2, :repaired, [marker(1, 5)])])
  audit.observe_buffer(1, [value(2, 3), value(1, 4)])
  var hasty = copy audit
  expect hasty.observe(0, []) fails Violation { breach: :purged_over_value, node: 0, key: 1 }

  audit.observe_buffer(1, [value(2, 3), value(1, 6)])
  expect audit.observe(0, []) succeeds
}

test "after a purge, an older value may not come back in a buffer" {
  var audit = audit_before_purge([made(2, :repaired, [marker(1, 5)])])
  audit.observe(0, [])
  audit.observe_buffer(1, [value(1, 6), marker(1, 3)])

  // The buffer may have grown, been refilled to the same size, or shrunk.
  kept = [value(1, 6), marker(1, 3)].first_items(each(0..=2))
  expect audit.observe_buffer(1, kept + [value(1, 4)]) fails Violation {
    breach: :came_back,
    node: 1,
    key: 1,
  }
}

test "a repaired value may not go outside a merge" {
  var audit = new_audit()
  audit.observe(1, [made(1, :unrepaired, [value(1, 1)])])
  audit.observe(0, [made(1, :repaired, [value(1, 1)])])
  expect audit.observe(0, []) fails Violation { breach: :lost, node: 0, key: 1 }
}

test "a merge may not copy in an entry from a segment that it leaves" {
  var audit = new_audit()
  unrepaired = made(1, :unrepaired, [value(1, 1)])
  audit.observe(0, [unrepaired])
  expect audit.observe_merge(0, [unrepaired, made(2, :repaired, [value(1, 1)])]) fails Violation {
    breach: :mixed_labels,
    node: 0,
    key: 1,
  }
}

test "one wrong entry is noticed in a large segment that shares all the rest" {
  key = each(0, 500, 999)
  whole = Run.of(List.filled_by(1000, at => value(at, 2)))
  rest = whole.without([whole.within(KeyRange { from: key, to: key + 1 })])
  var audit = Audit(Ring { nodes: 2, owners_per_key: 2, keys: 1000 })
  audit.observe(0, [Segment { id: 1, label: :unrepaired, run: whole }])
  audit.observe(1, [Segment { id: 1, label: :unrepaired, run: rest }])

  older = Run.merged([rest, Run.of([value(key, 1)])])
  (label, run, breach) = each(
    (Label.unrepaired, rest, Breach.lost),
    (Label.unrepaired, older, Breach.lost),
    (Label.repaired, whole, Breach.repaired_too_soon),
  )
  var merging = copy audit
  expect audit.observe(0, [Segment { id: 2, label, run }]) fails Violation { breach, node: 0, key }
  expect merging.observe_merge(0, [Segment { id: 2, label, run }]) fails Violation { node: 0, .. }
}
