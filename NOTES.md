# Notes

## Open questions about the spec
- **Does "a trace that meets a silent node frees nothing" cover a node that falls silent after its last answer?** No node could know of that. We take it that a trace meets a silent node when a question goes unanswered. If every node has answered twice, the objects are dead, the owners that hear of it free theirs, and the rest are freed later.
- **Can a silent node be given up for dead?** We take it that it can't, since its program may still be running. What it holds stays alive for as long as it's silent. Nodes don't crash or lose their memory.

## Rules that must always hold
1. An object that a running program can reach is never freed.
2. An object that a message in transit can reach is never freed.
3. A late release never cancels a newer reference from the same holder.
4. A trace that meets a silent node or a changed reference frees nothing.
5. Once the network works again, every object that nobody can reach is freed, even in a cycle that spans several nodes.
6. The report lists each object once, as freed or as surviving, and each link of a survivor's chain is a real reference.
