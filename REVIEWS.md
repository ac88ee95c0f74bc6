# Reviews

## 2027-01-07, of a95a925
One bug, which is about time. I found no wrong answer and no panic.

### What I tried
- The 16 given cases, which pass.
- About 15,000 random scripts through the built program, beside a model of my own, with a report checked after nearly every line. They mixed every command, all fourteen kinds of message, crashes, restarts, late nodes and lookups. Nothing reachable was freed, each link was real, and each chain from a program was a shortest one. A second `collect` never freed more, and once the network mended, all garbage went and the nodes fell quiet.
- Nine shapes of dead graph with 20,000 objects, each with no fault and under 20 mixes of silence, crashes, delays and losses. None took over 1.5 s. Then shapes built to make traces repeat work, which found the bug.
- Odd text: names such as `at` and `->`, emoji, Persian, control characters, a byte order mark, CR LF, bad UTF-8 in a comment, huge counts and an empty script. Also a folder or a missing file as the script, a full disk, and the program piped into itself.
- The gaps that README.md and NOTES.md name, with the results at the end.

### Bug: one `delay release` turns a collection of seconds into minutes
**Input.** Two nodes, one fault, and only the implied `collect`. Everything is garbage. A table t at a leads through each g at b to an item s at a. An index h at b also points to every item, and has children that point back to it.

    awk -v n=66666 'function link(x, xn, y, yn) {
      if (xn != yn) print "send " y " from " yn " to " xn "\ndeliver"
      print "link " x " -> " y
      if (xn != yn) print "drop " y " at " xn }
    BEGIN { print "nodes a b\nnew t at a\nnew h at b\nlink t -> t"
      for (i = 0; i < n; i++) { g = "g" i; k = "k" i; s = "s" i
        print "new " g " at b\nnew " k " at b\nnew " s " at a"
        link("t", "a", g, "b"); link(g, "b", s, "a"); link("h", "b", s, "a")
        link("h", "b", k, "b"); link(k, "b", "h", "b")
        print "drop " g " at b\ndrop " k " at b\ndrop " s " at a" }
      print "drop t at a\ndrop h at b\ndeliver\ndelay release from a to b" }' | tmp/main

**The right answer** is the report in a few seconds. README.md gives 9 s for a million objects, and says that a node traces its suspects together if faults make the traces repeat work. This is none of the slow cases that it lists: there are two nodes, two rounds, and no burial, lookup or `why`.

**What the program did.** Its counts are right, but its time grows with the square of n.

| n | Objects | With the last line | Without it |
|-|-|-|-|
| 8,000 | 24,002 | 2.2 s | |
| 16,000 | 48,002 | 8.6 s | |
| 33,333 | 100,001 | 43 s | 0.6 s |
| 66,666 | 200,000 | 192 s | 1.2 s |

### Gaps for the owner to decide
These could hurt a user, but may be deliberate, so I don't count them as bugs.
1. **A lookup of a survivor can stop the script.** Make a dead cycle of x at a and y at b, and run `delay confirm from b to a`, `trace x`, `deliver`, `why y` and `lookup y`. It prints `y@b survives: dead cycle`, and then exits 1 with `y may be freed by a trace that b has confirmed`. The ticket allows a lookup of any uncollected cycle, and doesn't list this mistake, or `y is being freed by a trace`. Both protect the spec's first rule, but no real node could decide them. This is the open question in NOTES.md.
2. **A script whose lines end in CR alone does nothing, and exits 0.** It's read as one line, as NOTES.md says. If it starts with a comment, all of it is skipped. `nodes a`, CR, `new x at b` just declares five nodes. Both print `freed: 0` and `surviving: 0`, with no warning.
3. **Slow cases that README.md lists.** A `why` for each of 20,000 objects took 54 s. 120 `lose confirm` lines on a tangle of 100,000 dead objects took 80 s. A `collect` after each of 10,000 objects that another node holds took 32 s. The others were mild: 14 s for 2,000 nodes, 2 s for 20,000 lookups amid stuck traces, and 1 s for 1,000 burials beside 100,000 objects.
4. **A slow case that it doesn't list.** A `trace` line for each object of a dead ring of 4,000 took 24 s and 4 GB, and both grow with the square. The script does ask for that many traces.

## 2027-01-07, of 587c433
The code is the same as in the review above, so I looked where that one didn't. I found no wrong answer and no panic. I found a second input on which one `delay release` takes minutes, and it's plainer and far smaller than the first.

### What I tried
- 4,500 random scripts of 4 to 250 objects, with faults, crashes and overlapping traces, each compared with variants of itself. Neither `--messages` nor a `report` after each random line changed the final report. Once the network mended, all garbage went. A lookup of garbage that a collection had left either kept it or was refused as `being freed`.
- The ticket's rule that scripts with no `lookup` print what they did, as fast, against a build of e63a685. The 1,500 such scripts printed the same, with and without `--messages`. A ring of a million objects took 6 to 7 s and 1.6 GB in both.
- 12,000 random patterns of links, each repeated 2,000 times around shared objects, with up to three faults. Three were slow, and led to the bug and to gap 1.
- Eleven large states, such as a hub, a burst of messages or a burial, each followed by 100,000 repeats of a few cheap lines, in twelve ways. Only repeated `collect` was slow, as README.md says. 40,000 crashes and restarts took 2 s.
- The script through links, a named pipe and `/dev/stdin`, cut short in a command, in UTF-16, and as its own output file. Also odd options and file names, and a closed input or output.

### Bug: with one `delay release`, a list of 20,000 objects takes two minutes
**Input.** A dead table h at b points to an object t at a, and to each item of a linked list at a. Each item points to the one before it. There's one fault, and only the implied `collect`.

    awk -v n=20000 'function add(s) {
      print "new " s " at a\nsend " s " from a to b\ndeliver\nlink h -> " s "\ndrop " s " at b" }
    BEGIN { print "nodes a b\nnew h at b\nlink h -> h"; add("t")
      for (i = 0; i < n; i++) { add("s" i); if (i) print "link s" i " -> s" (i - 1) }
      for (i = 0; i < n; i++) print "drop s" i " at a"
      print "drop t at a\ndrop h at b\ndeliver\ndelay release from b to a" }' | tmp/main

**The right answer** is the report in about a second, with t and h freed and each item awaiting a release from b. There are two nodes and two rounds, so this is none of README.md's slow cases. Its "Delayed releases may not" only points to the bug above.

**What the program did.** The report is right, but the time grows with the square of n.

| n | With the last line | Without it |
|-|-|-|
| 5,000 | 5.6 s | 0.03 s |
| 10,000 | 25 s | 0.05 s |
| 20,000 | 111 s | 0.15 s |
| 40,000 | stopped after 280 s | 0.3 s |

No other single `delay`, `lose` or `duplicate` slows this script, and e63a685 is as slow. It may be the same bug as above, whose input takes 2 s at this size, so try a cure on both.

### Gaps for the owner to decide
The four above still stand. These two can use up memory, of which README.md doesn't warn.
1. **A chain of dead cycles under delays.** README.md lists its time, but its memory grows with the square too. For each i, make xi at b and yi at a, with `xi -> xi`, `xi -> yi` and a link from yi to the next x. Drop them all, `deliver`, and end with `delay recheck from a to b` and `delay answer from a to b`. 8,000 objects took 21 s and 640 MB, and 16,000 took 101 s and 2.5 GB, against 0.1 s and 29 MB with no delay. All were freed.
2. **Many `timeout` lines during a fault.** README.md doesn't list this, though the script does ask for each repeat. Repeat `new xi at a`, `send xi from a to b`, `timeout` and `deliver`. After `silence b`, 20,000 repeats took 9 s. After `delay reference from a to b`, 2,000 took 128 MB and 4,000 took 495 MB.
