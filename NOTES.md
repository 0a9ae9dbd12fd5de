# Notes

## Rules that must always hold
These hold whether a repair, a merge or a purge was typed or scheduled. README.md and src/rules.stet
cite them by number.

1. Data is labeled repaired only when every owner has durably received it.
2. Segments with different labels are never merged.
3. A session that fails or is cancelled loses nothing, and no accepted write is lost to a crash or a
   merge.
4. A deletion marker is purged only when every owner has repaired it, and no owner still holds an
   older value that it covers.
5. A deleted value never comes back after its marker is purged, however late a message arrives.
6. A session compares only unrepaired data, and sends each owner only what it lacked when it joined.
   A write that an owner has repaired never returns to its backlog.
7. Every write to an arc that was accepted by its `repaired as of` tick has been on every owner's
   disk, unless a later write or deletion replaced it, whatever the faults.
8. Once writes stop and faults heal, the schedule alone empties the backlog and purges every marker.
9. A session's saved outcome never changes.
10. After a cancel that isn't refused, no owner ever has anything pending for that session again,
    however late its messages arrive and whichever nodes restart. A cancel leaves every other
    session's outcome and pending data as they were.
11. A write is warned of exactly when it loses to one that was accepted before it. A script without
    `skew` never prints a warning.

## Other rules
- `isolate` loses the messages that are sent while the node is cut off. One that was already on its
  way still arrives.
- A write is accepted once one owner has it on disk. The others get one copy each, which they buffer
  in memory until they write, join or commit a session, or have 16. Only a repair makes up for a
  lost one.
- A stamp's time is the writer's clock, moved past any stamp that it has seen and not lost or
  refused.
- An owner refuses any copy that's no newer than the latest marker it has repaired, whatever its key.
  It also refuses one if it has repaired that write, or a later one to the same key.
- Unanswered requests are sent again every 10 ticks, and a session or a purge poll gives up after
  200. A session takes up to six hops, so a delay of over 33 ticks can time it out.
- A session fails if an owner has part of its range in another session, and a typed one that fails
  isn't tried again.
- A range stays pending while its session's coordinator is down, since an owner that gave up could
  contradict a commit. Every other repair of those keys fails until the coordinator restarts, or the
  session is cancelled.
- A session's number in `cancel` may be of any size, and may have leading zeros, as a node's may.
- A node merges by itself when it has four segments with one label and a similar size.
- Without a schedule, a node purges only when told to. A typed `purge` restarts a poll that's under
  way.
- On a schedule, a node looks for repaired markers at every tenth tick. It merges the repaired
  segments that share a marker's key, and polls each of the markers' arcs that it isn't polling
  already. It drops a poll whose arc has no repaired marker left.
- A poll carries on after `schedule off`. A scheduled session is still listed as one then, or after
  its round is dropped.
- A command for a node that's down, or that doesn't own the keys, prints a refusal and the script
  goes on. `repair on NODE` with no keys covers just what that node owns.
- A mistake anywhere in a script stops it before its first command.
- The backlog counts each key once, if any owner has an entry for it that isn't repaired. Reports
  read every disk, even of a node that's down.
- The schedule's heading groups digits as other counts do, as in "every 1,000 ticks".
- In the first line of `status`, "markers purged" counts a marker once for each owner that purged
  it, and "dropped" leaves out a message that arrives at a node that's down.
- A delay or a skew has to fit in 32 bits, so that the clock can't overflow.
