test "arcs are as even as they can be, and their owners wrap around" {
  ring = Ring { nodes: 4, owners_per_key: 2, keys: 10 }
  expect ring.split(ring.all_keys()).map(arc => "{arc}") == ["0..3", "3..6", "6..8", "8..10"]
  expect ring.arc_around(5) == KeyRange { from: 3, to: 6 }
  expect ring.owners(2) == [0, 1] and ring.owners(3) == [1, 2] and ring.owners(9) == [3, 0]
}

test "a range's pieces join up, and each has one set of owners" {
  ring = Ring { nodes: each(1..6), owners_per_key: 1, keys: each(5..12) }
  for from in 0..ring.keys {
    for to in from + 1..=ring.keys {
      var next = from
      for piece in ring.split(KeyRange { from, to }) {
        expect piece.from == next
        for key in piece.from..piece.to { expect ring.owners(key) == ring.owners(piece.from) }
        next = piece.to
      }

      expect next == to
    }
  }
}

test "a ring can have as many keys as an Int can count" {
  ring = Ring { nodes: each(1..4), owners_per_key: 1, keys: Int.max_value() }
  expect ring.split(ring.all_keys()).size == ring.nodes
  expect ring.owners(ring.keys - 1) == [ring.nodes - 1]
}

test "a key has three owners unless the user says, or there are fewer nodes" {
  (nodes, asked, owners_per_key) = each((5, none, 3), (2, none, 2), (5, some(4), 4))
  expect Ring.checked(nodes, asked, 9) == Ring { nodes, owners_per_key, keys: 9 }
}

test "numbers that don't make a ring are refused" {
  expect Ring.checked(each(-1, 0, 10), none, 9) fails :out_of_order
  expect Ring.checked(2, each(0, 3), 9) fails :out_of_order
  expect Ring.checked(Int.max_value(), none, Int.max_value()) fails :too_many_nodes
}
