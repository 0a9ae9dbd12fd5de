import ./run { Run }
import ./samples { marker, value }

// The segments' ids are their positions.
fn segments_of(shapes: [(Label, Size)]) -> List<Segment> {
  List.filled_by(shapes.size, id => {
    (label, size) = shapes[id]
    Segment { id, label, run: Run.of(List.filled_by(size, key => value(key, 1))) }
  })
}

test "four segments are merged if they have one label and a similar size" {
  var shapes: List<(Label, Size)> = [
    (:unrepaired, 1),
    (:repaired, 1),
    (:unrepaired, 90),
    (:unrepaired, 3),
    (:unrepaired, 2),
  ]
  expect choose(segments_of(shapes)) is none
  expect choose_all(segments_of(shapes)) == [[0, 2, 3, 4]]

  shapes.push((:unrepaired, 1))
  expect choose(segments_of(shapes)) == [0, 3, 4, 5]
}

test "a purge merges only the repaired segments that share a marker's key" {
  var segments = segments_of([(:repaired, 2), (:repaired, 5), (:unrepaired, 5)])
  expect choose_for_purge(segments) is none

  segments.push(Segment { id: 3, label: :unrepaired, run: Run.of([marker(3, 2)]) })
  expect choose_for_purge(segments) is none

  segments[3].label = :repaired
  expect choose_for_purge(segments) == [3, 1]
}
