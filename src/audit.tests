// The audit is shown disks that break each rule, since the nodes never give it one.
import ./run { Run }
import ./samples { value }
import ./segment { Label }

fn new_audit() -> Audit { Audit(Ring { nodes: 2, owners_per_key: 2, keys: 10 }) }

fn made(id: Int, label: Label, entries: [Entry]) -> Segment {
  Segment { id, label, run: Frozen.of(Run.of(entries)) }
}

test "data may be repaired only after every owner has had that very write" {
  var audit = new_audit()
  audit.observe(1, [made(1, :unrepaired, [value(1, 1), value(2, 3)])])
  audit.observe(0, [made(1, :repaired, [value(1, 1)])])
  expect audit.observe(0, [made(2, :repaired, [value(1, 1), value(2, 2)])]) fails Violation {
    breach: :repaired_too_soon,
    node: 0,
    key: 2,
  }
}

test "an entry may only give way to a newer one" {
  var audit = new_audit()
  audit.observe(0, [made(1, :unrepaired, [value(1, 1)])])
  audit.observe(0, [made(2, :unrepaired, [value(1, 3)])])
  expect audit.observe(0, [made(3, :unrepaired, [value(1, 2)])]) fails Violation {
    breach: :lost,
    ..,
  }
}

test "a merge may not mix labels or lose an entry" {
  var audit = new_audit()
  for node in 0..2 { audit.observe(node, [made(1, :unrepaired, [value(1, 1)])]) }
  audit.observe(0, [made(2, :repaired, [value(1, 1)]), made(3, :unrepaired, [value(2, 2)])])

  var mixing = copy audit
  mixed = made(4, each(Label.repaired, :unrepaired), [value(1, 1), value(2, 2)])
  expect mixing.observe_merge(0, [mixed]) fails Violation { breach: :mixed_labels, .. }
  expect audit.observe_merge(0, [made(2, :repaired, [value(1, 1)])]) fails Violation {
    breach: :lost,
    ..,
  }
}
