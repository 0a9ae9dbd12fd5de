import ./run { Run }
import ./samples { value }

// The segments' ids are their positions.
fn segments_of(shapes: [(Label, Size)]) -> List<Segment> {
  List.filled_by(shapes.size, id => {
    (label, size) = shapes[id]
    Segment { id, label, run: Frozen.of(Run.of(List.filled_by(size, key => value(key, 1)))) }
  })
}

test "four segments are merged if they have one label and a similar size" {
  var shapes: List<(Label, Size)> = [
    (:unrepaired, 1),
    (:repaired, 1),
    (:unrepaired, 90),
    (:unrepaired, 3),
    (:unrepaired, 2),
  ]
  expect choose(segments_of(shapes)) is none
  expect choose_all(segments_of(shapes)) == [[0, 2, 3, 4]]

  shapes.push((:unrepaired, 1))
  expect choose(segments_of(shapes)) == [0, 3, 4, 5]
}
