// Which nodes own which keys. The keys are cut into one arc for each node, and an arc's owners are
// that node and the next few around the ring.
import ./entry { Key, NodeId }

// The keys from `from` up to `to`, which is left out.
pub data KeyRange { from: Key, to: Key } where from < to

pub KeyRange is Shown {
  fn text(self) -> Text { "{@from}..{@to}" }
}

pub fn KeyRange.has(self, key: Key) -> Bool { @from <= key < @to }

pub fn KeyRange.overlaps(self, other: KeyRange) -> Bool {
  claim every key: Key {
    if @has(key) and other.has(key) { result }
  }

  @from < other.to and other.from < @to
}

pub data Ring { nodes: Size, owners_per_key: Size, keys: Key }
  where 1 <= owners_per_key <= nodes <= keys

pub table BadRing | text: Str {
  out_of_order    | "a cluster needs 1 <= owners <= nodes <= keys"
  too_many_nodes  | "that many nodes can't fit in memory"
}

pub const default_owners = 3

// The ring that a user asks for, in a script or on the command line.
pub fn Ring.checked(nodes: Int, owners: Int?, keys: Int) -> Ring fails BadRing {
  claim succeeds == (1 <= (owners else 1) <= nodes <= keys and Size.of(nodes) is not none)

  owners_per_key = owners else min(default_owners, nodes)
  if not (1 <= owners_per_key <= nodes <= keys) { fail BadRing.out_of_order }
  if Size.of(nodes) is none { fail BadRing.too_many_nodes }
  Ring { nodes, owners_per_key, keys }
}

pub spec fn Ring.owns(self, node: NodeId, key: Key) -> Bool {
  opaque

  claim if result { node < @nodes }

  node < @nodes and any arc: Size {
    @is_in_arc(key, arc) and @steps_between(arc, node) < @owners_per_key
  }
}

spec fn Ring.is_in_arc(self, key: Key, arc: Int) -> Bool {
  arc < @nodes and @keys_before(arc) <= key < @keys_before(arc + 1)
}

spec fn Ring.keys_before(self, arc: Int) -> Int {
  arc * (@keys / @nodes) + min(arc, @keys % @nodes)
}

spec fn Ring.steps_between(self, from: Int, to: Int) -> Int {
  if to < from { to + @nodes - from } else { to - from }
}

pub spec fn Ring.has_same_owners(self, range: KeyRange) -> Bool {
  opaque
  every node: NodeId, key: Key {
    if range.has(key) { @owns(node, key) == @owns(node, range.from) }
  }
}

pub fn Ring.all_keys(self) -> KeyRange { KeyRange { from: 0, to: @keys } }

// When the keys don't divide evenly, each of the first arcs gets one more.
fn Ring.arc_start(self, arc: Size) -> Key { arc * (@keys / @nodes) + min(arc, @keys % @nodes) }

fn Ring.arc_of(self, key: Key) -> Size {
  require key < @keys
  claim every arc: Size { @is_in_arc(key, arc) == (arc == result) }

  short_size = @keys / @nodes
  long_arcs = @keys % @nodes
  if key < @arc_start(long_arcs) { key / (short_size + 1) } else { (key - long_arcs) / short_size }
}

pub fn Ring.owners(self, key: Key) -> List<NodeId> {
  claim every node: NodeId { result.has(node) == @owns(node, key) }
  claim result.size == @owners_per_key

  first = @arc_of(key)
  owners: List<NodeId> = List.filled_by(@owners_per_key, step => (first + step) % @nodes)
  prove every node: NodeId {
    if @owns(node, key) { owners.get(@steps_between(first, node)) == node }
  }

  owners
}

// The arc whose first owner is this node.
pub fn Ring.arc_led_by(self, node: NodeId) -> KeyRange {
  KeyRange { from: @arc_start(node), to: @arc_start(node + 1) }
}

pub fn Ring.arc_around(self, key: Key) -> KeyRange {
  claim @has_same_owners(result)

  @arc_led_by(@arc_of(key))
}

pub fn Ring.is_in_one_arc(self, range: KeyRange) -> Bool {
  claim if result { @has_same_owners(range) }

  @arc_of(range.from) == @arc_of(range.to - 1)
}

// Cuts a range where arcs meet, so that all the keys of a piece have the same owners.
pub fn Ring.split(self, range: KeyRange) -> List<KeyRange> {
  claim every piece in result { @has_same_owners(piece) }

  var pieces = List<KeyRange>()
  for arc in @arc_of(range.from)..=@arc_of(range.to - 1) {
    from = max(range.from, @arc_start(arc))
    pieces.push(KeyRange { from, to: min(range.to, @arc_start(arc + 1)) })
  }

  pieces
}
