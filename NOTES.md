# Notes

## Open questions about the spec
- **Should the nodes' data outlast the command?** The spec asks for rules, a simulated network and a
  command that drives them. So disks are simulated too, and each run starts with an empty cluster.
- **Which of two writes to a key wins?** The spec doesn't say. The one with the later stamp does.
- **May a key range stay pending while its session's coordinator is down?** It does. An owner that
  gave up by itself could contradict a commit that it hasn't heard of yet. Every other repair of
  those keys fails until the coordinator restarts.
- **Can owners change, or lose their disks?** Neither happens. A crash loses only what's in memory.
- **Can a node crash partway through a step?** It can't. All of a step's changes reach the disk
  together, such as a commit's labels, fence and closed session. A real engine would need that too.
- **Should `isolate` also lose the messages that are already on their way?** It doesn't. It loses
  those that are sent while the node is cut off, so an isolated node can still get a late one.
- **What should the first line of `status` count?** "Markers purged" counts a marker once for each
  owner that purged it. "Dropped" leaves out a message that arrives at a node that's down.

## Rules that must always hold
1. Data is labeled repaired only when every owner has durably received it.
2. Segments with different labels are never merged.
3. A failed session loses nothing, and no accepted write is lost to a crash or a merge.
4. A deletion marker is purged only when every owner has repaired it, and no owner still holds an
   older value that it covers.
5. A deleted value never comes back after its marker is purged, however late a message arrives.
6. A session compares only unrepaired data, and sends each owner only what it lacked when it joined.
   A write that an owner has repaired never returns to its backlog.

## Other rules
- The keys are cut into one arc for each node. An arc's owners are that node and the next few.
- A write is accepted once one owner has it on disk. The others get one copy each, which they buffer
  in memory until they write, join or commit a session, or have 16. Only a repair makes up for a
  lost one.
- A stamp's time is the writer's clock, moved past any stamp that it has seen and not lost or
  refused. Between equal times, the node with the higher number wins.
- An owner refuses any copy that's no newer than the latest marker it has repaired, whatever its key.
  It also refuses one if it has repaired that write, or a later one to the same key.
- Unanswered requests are sent again every 10 ticks, and a session or a purge poll gives up after
  200. A session takes up to six hops, so a delay of over 33 ticks can time it out.
- A session fails if an owner has part of its range in another session, or if its coordinator
  restarts before deciding. Nothing starts it again but another `repair`.
- A node merges by itself when it has four segments with one label and a similar size. It purges
  only when told to, and a new `purge` restarts a poll that's under way.
- A command for a node that's down, or that doesn't own the keys, prints a refusal and the script
  goes on. `repair on NODE` with no keys covers just what that node owns.
- A mistake anywhere in a script stops it before its first command.
- The backlog counts each key once, if any owner has an entry for it that isn't repaired. Reports
  read every disk, even of a node that's down.
- A delay or a skew has to fit in 32 bits, so that the clock can't overflow.
