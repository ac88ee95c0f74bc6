# Notes

## Open questions about the spec
- **Does "a trace that meets a silent node frees nothing" cover a node that falls silent after its last answer?** No node could know of that. We take it that a trace meets a silent node when a question goes unanswered. If every node has answered twice, the objects are dead, the owners that hear of it free theirs, and the rest are freed later.
- **Can a silent node be given up for dead?** We take it that it can't, since its program may still be running. What it holds stays alive for as long as it's silent. Nodes don't crash or lose their memory.
- **Must a collection stay fast with thousands of nodes, or thousands of faults?** The spec gives no sizes. We take it that scripts have many objects, but few nodes and faults, and README.md lists the slow cases. The alternative is for nodes to share their surveys and keep them between rounds, so that a node would have to remember other nodes' traces.

## Rules that must always hold
1. An object that a running program can reach is never freed.
2. An object that a message in transit can reach is never freed.
3. A late release never cancels a newer reference from the same holder.
4. A trace that meets a silent node or a changed reference frees nothing.
5. Once the network works again, every object that nobody can reach is freed, even in a cycle that spans several nodes.
6. The report lists each object once, as freed or as surviving, and each link of a survivor's chain is a real reference.

## Other rules
- A program holds an object or it doesn't. If it's given the same reference twice, one `drop` lets go. Likewise, an object has at most one field for another.
- A name is any word with no `#` or control character. It can't be used again, even after its object is freed, but a node and an object may share one.
- A line ends with LF or CR LF. A CR alone counts as a space.
- A node can't send to itself, and a freed object can't be traced.
- A script stops at its first mistake, with no final report. What it had printed is kept.
- A fault strikes when its message comes up for delivery, and not when it's sent. A lost or delayed message counts toward `deliver 3`. A resumed message, or a duplicate's copy, goes to the back of the queue.
- Each `lose` or `duplicate` is spent on one message, even if that's a duplicate's copy, or a silence would have lost it anyway.
- A trace counts a lost or delayed answer as a silent node, and a listed holder that has already let go as a changed reference.
- Suspects that a collection traces together are all reported as found dead by the trace of the first, even if they have no link to it.
- The verdicts of a collection's own traces are printed only with `--messages`. A survivor that a dead cycle keeps shows its last one.
- The report lists freed objects in the order they went, and survivors in the order they were made. Of several chains, it gives a shortest one from a program, or failing that from a message, a receipt, a release or a cycle, in that order. A chain from a dead cycle starts at an object on that cycle, and is a shortest one from that object.
