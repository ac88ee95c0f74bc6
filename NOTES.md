# Notes

## Rules that must always hold
1. An object that a running program can reach is never freed, whichever nodes crash, and whenever.
2. Nor is an object that a message can reach, if that message can still arrive.
3. A late release never cancels a newer reference from the same holder.
4. A trace that meets a silent node or a changed reference frees nothing.
5. Once every crashed node is buried and the network works, every object that nobody can reach is freed or lost, even in a cycle that spans several nodes, and the nodes stop repeating messages.
6. The report lists each object once, as freed, lost or surviving, and each link of a chain is a real reference.
7. Silence alone never counts as death.
8. Nothing that was sent to or by a crashed node counts for the one that restarts under its name.
9. A lookup changes nothing that another program holds.

## Other rules
These are the ones that neither SPEC.md nor README.md gives.

### Scripts
- A program holds an object or it doesn't. If it's given the same reference twice, one `drop` lets go. Likewise, an object has at most one field for another.
- A name is any word with no `#` or control character. It can't be used again, even after its object is freed, but a node and an object may share one.
- A node can't send to itself, and a freed object can't be traced.
- A script stops at its first mistake, with no final report. What it had printed is kept.
- Scripts may have many objects, but thousands of nodes or faults needn't be fast.

### Faults
- A fault strikes when its message comes up for delivery, and not when it's sent. A lost or delayed message counts toward `deliver 3`. A resumed message, or a duplicate's copy, goes to the back of the queue.
- Each `lose` or `duplicate` is spent on one message, even if that's a duplicate's copy, or a silence, a crash or a burial would have lost it anyway. It goes by the nodes' names, so a message to or from a node's earlier life can spend it.
- A collection sends nothing that's already stuck behind a delay: no probe or recheck to a node while an earlier one or its reply is delayed, no other request while the same one or its reply is, and no `free` if delayed ones name most of its objects. What isn't sent isn't printed, and spends no `lose` or `duplicate`. A `timeout` line always sends its repeats, even under a delay, and a `trace` line always sends its messages.

### Traces and lookups
- A trace counts a lost or delayed answer as a silent node, and a listed holder that has already let go as a changed reference. Silence after its last answer doesn't stop the freeing.
- Which garbage has to wait for a delayed release depends on the order of the traces.
- A lookup of an object that the program doesn't hold counts as a changed reference for a trace that has seen it. The verdict comes with the trace's later answers, and not at the lookup.
- A lookup is too late for good once a verdict has named its object, even if the `free` was lost. Before that, it's too late while the owner has confirmed a trace and each confirmation that the trace lacks, or a recheck that would get one, is queued or delayed, even if a fault is waiting for it.

### Crashes
- An object that was freed before its owner crashed stays freed, and isn't lost.
- A reference from a crashed node can still arrive while that node is unburied and a copy is queued or delayed, even if a fault is waiting for it.
- The news of a burial lists the unburied nodes without saying which are down, and a node that starts later is given the news so far. What was kept for a buried node, or is sent to it afterward, may wait while any fault is in force or another crashed node is unburied. Other garbage doesn't wait.

### What's printed
- The report lists freed objects in the order they went, and lost ones and survivors in the order they were made. Of several chains, it gives a shortest one from a program, or failing that from a message, a crashed node, a receipt, a release or a cycle, in that order. A chain from a dead cycle starts at an object on that cycle, and is a shortest one from that object.
- Suspects that a collection traces together are all reported as found dead by the trace of the first, even if they have no link to it.
- The verdicts of a collection's own traces are printed only with `--messages`. A survivor that a dead cycle keeps shows its last one.
