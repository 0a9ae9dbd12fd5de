# Notes

## Open questions about the spec
- **Should the nodes' data outlast the command?** The spec asks for rules, a simulated network and a
  command that drives them. So disks are simulated too, and each run starts with an empty cluster.
- **Which of two writes to a key wins?** The spec doesn't say. The one with the later stamp does.
- **May a key range stay pending while its session's coordinator is down?** It does. An owner that
  gave up by itself could contradict a commit that it hasn't heard of yet.
- **Can owners change, or lose their disks?** Neither happens. A crash loses only what's in memory.

## Rules that must always hold
1. Data is labeled repaired only when every owner has durably received it.
2. Segments with different labels are never merged.
3. A failed session loses nothing, and no accepted write is lost to a crash or a merge.
4. A deletion marker is purged only when every owner has repaired it, and no owner still holds an
   older value that it covers.
5. A deleted value never comes back after its marker is purged, however late a message arrives.
6. A session compares only unrepaired data, and sends each owner only what it lacks.
