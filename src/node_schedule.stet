// A node as the first owner of an arc: it starts each piece of the schedule when that's due.
// src/schedule.stet says when that is, and `save_outcome` tells it how each piece ended.
part of node

pub fn Node.set_schedule(edit self, now: Int, schedule: Schedule?) {
  @rounds.set_schedule(now, schedule)
}

fn Node.start_due_piece(edit self, now: Int) {
  piece = @rounds.due_piece(now) else return
  if @is_in_session(piece) { return }

  id = @start_repair(now, piece, is_scheduled: true)
  @rounds.start_piece(now, id)
}

// Whether this node is running a session for any of these keys, or is still pending in one.
fn Node.is_in_session(self, keys: KeyRange) -> Bool {
  @running.any((id, _) => @history[id].range.overlaps(keys))
    or @replica.joined.any((_, range) => range.overlaps(keys))
}
