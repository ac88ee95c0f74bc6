# remote-gc

Collects garbage among simulated nodes that hold references to each other's objects, including dead cycles that span several nodes. A script creates objects, passes references around, drops them, disturbs the network and crashes nodes. The command lists what was freed or lost, and the chain that keeps each survivor alive.

    $ stet build
    $ tmp/main examples/cycle.txt
    y@b survives: program at a -> x@a -> y@b
    freed: 2
      x@a: found dead by the trace of x
      y@b: found dead by the trace of x
    surviving: 1
      z@b: program at a -> z@b

`x@a` is the object x, which node a owns. With no file, the script comes from standard input, and `--messages` prints all the traffic. The exit code is 1 for a mistake in the script, 2 for a bad option or an unreadable file, and 3 for lost output. A closed pipe, as with `| head`, ends it quietly with 141. examples/ also has a late release, a silent node, a crash and a lookup.

## Scripts
Each line is a command, and `#` starts a comment. A line ends with LF, CR LF or CR, and a script may mix them. Every script ends with an implied `collect` and `report`.

| Command | What happens |
|-|-|
| `nodes a b c` | Adds nodes, each with a running program. |
| `new x at a` | The program at a creates x, and holds it. |
| `send x from a to b` | The program at a sends a copy of its reference. The one at b holds x once that's delivered. |
| `drop x at a` | The program at a lets go of x. |
| `link x -> y` | The program at x's owner, which must hold both, gives x a field for y. |
| `unlink x -> y`, `load x -> y` | That program, which must hold x, removes the field, or reads it and so holds y. |
| `lookup x` | The program at x's owner holds x again, at once, whatever was keeping it. It prints nothing and sends no message. |
| `deliver`, `deliver 3` | Messages come up in order until there are none, or just the next three do. |
| `trace x` | x's owner begins a trace. The verdict is printed when it comes. |
| `timeout` | Open traces give up, and unanswered references, registrations, releases and inquiries are sent again. |
| `collect` | Delivers, times out and traces, until nothing more can be freed. |
| `report`, `why x` | Prints the report so far, or one object's line with its whole chain. |
| `silence b`, `wake b` | In between, every message to or from b is lost. Its program still runs. |
| `delay KIND from a to b`, `resume KIND from a to b` | In between, those messages are held back. |
| `lose KIND from a to b`, `duplicate KIND from a to b` | The next such message is lost, or comes twice. |
| `crash b` | b's program stops and its memory is wiped, so its objects are *lost*. Nobody is told. Every message to it is lost, but those that it had sent can still arrive. |
| `bury b` | Tells every running node at once, even a silent one, that b has crashed. From then on, the crashed b's messages are lost too, and what was kept only for it can be freed. |
| `restart b` | Buries the crashed b if need be, and starts a new b with an empty memory. Only the faults ordered for its name carry over. |

A KIND is one of the fourteen messages in bold below.

A node that's down can't `new`, `send`, `drop` or `crash`, and only such a node can be buried or restarted. Programs can still pass around a reference to a lost object, but it keeps nothing alive. The object can't be traced or looked up, or be on the left of `link`, `unlink` or `load`.

A name keeps nothing alive, and `lookup` of a freed object is a mistake. So is one that comes too late to stop another node's trace, since it would get an object whose fields lead to a freed one:
- `y may be freed by a trace that b has confirmed`, while that trace can still reach its verdict. After a `timeout` it can't.
- `y is being freed by a trace`, once the verdict has been reached, though b hasn't heard it and the report still lists y as surviving.

The simulation decides these two from all the nodes and the network (src/lookup_guard.stet). They aren't rules that a node could follow alone, since a lookup sends no message.

A survivor's chain starts with `program at a` or `message from a to b` if it can be reached. Garbage that the nodes can't free yet starts with `kept for crashed b`, `a awaits a receipt from b`, `a awaits a release from b` or `dead cycle`. A report shows the last eight objects of a chain. If any objects are lost, it lists them before the survivors, each with its chain from a program or a message, or else as `out of reach`.

## The rules that a node follows
- **Passing a reference.** The sender of a **reference** protects the object until it gets a **receipt**. A new holder sends the owner a numbered **register**, and sends the receipt when the owner answers **registered**, or when it has let go again. So the object is always either listed or protected.
- **Letting go.** A holder's **release** names the registration that it ends, so a late one can't cancel a newer one. The owner answers **released**. An object with no references left is freed at once.
- **Tracing.** An owner suspects any object that its own program can't reach locally. It sends a **probe** to each holder, and the **answer** says whether the object is in use there, or else what leads to it. If nothing turns out to be in use, a **recheck** asks each node whether those references are as they were, and it replies **confirm** or **changed**. Only when all have confirmed does **free** go to the owners. A lookup counts as a change, and the node that began the trace checks for its own lookups once more before the verdict.
- **Burying.** A dead node may have passed a reference to a holder that isn't listed yet. So a node that keeps anything for a buried one first sends **inquire** to every unburied node. Each answers **cleared** once no reference that it got from a buried node is waiting for its registration. When all have answered, the node *writes off* the buried ones: it unlists them, and stops protecting what it sent them. Both messages have the number of burials so far, and another burial starts the inquiry again. So this waits for a node that's silent, or down and unburied, though other garbage doesn't. A reference to a buried node's object isn't registered or released.

In a collection, a node first surveys all its suspects with one set of probes, and traces only those that look dead. If one of those meets a reference whose release hasn't arrived, the node probes again wherever its traces may have freed something, so that no more of them are wasted that way. If other faults make the traces repeat each other's work, it traces the rest together.

A collection doesn't send a request again while a delay is holding that request or its reply, so its rounds don't pile up messages. The simulation decides that (src/backlog.stet), since a node can't tell a delay from a loss. Whatever was delayed comes up when it's resumed.

A ring of a million objects on five nodes takes about 9 s and 1.7 GB. A dead list or index of 100,000 objects takes about a second under a delayed release. A script that buries the holder of 100,000 objects takes about half a second.

The time can still grow with the square of a script's size in these cases:
- **Many nodes.** Each makes its own survey. A live object that has links to and from 2,000 nodes takes about 10 s. After a late release, a survey may also ask about an object once for each of its holders.
- **Many rounds.** Each surveys everything again. A collection may need one for each `lose`, or while messages are delayed, one for each cycle in a chain of dead cycles. Such a chain of 16,000 objects takes over a minute, in 33 MB.
- **Many `timeout` or `trace` lines.** Each sends its own messages, which take memory too while they're queued or delayed.
- **Many burials.** At each, every node looks through its whole memory.
- **Many lookups amid many stuck traces.** For each open trace that the owner has confirmed, one lookup may search all the messages that are under way.
- **Many `why` lines with other commands between them.** Those that follow each other cost about one report together, and any other command starts that again.

src/node.stet and its parts have these rules, and src/cluster.stet joins nodes to the network.

## What's proved, and what's tested
The main rule is that a reachable object is never freed. That's proved of objects that go with `no references left`. For those that a trace finds dead, the trace's steps are proved, but the rule itself is only tested.

The proofs are about the nodes and the network. That a script's commands reach them, and that the report tells what they did, is only tested. The proofs also say when a message may be sent, and not that it ever is.

**Proved of all the nodes together** (src/node_safety.stet), whatever is lost, repeated or delayed, and whichever nodes crash. Each rule holds until a trace finds the object dead or its owner crashes.
- An object stays while an unburied node's program holds it, or one of that node's objects has a field for it. That's so even if the reference came by way of nodes that are now buried.
- An object stays while a reference to it has been sent between two unburied nodes, and hasn't arrived.
- Once a holder has heard `registered`, the owner lists it until it gives up the reference or is buried. No late release cancels that.

These assume that a node only gets messages that were sent to it earlier, that all nodes hear of burials in the same order, and that the news of each lists all the unburied nodes.

The next four groups are proved of each node by itself (src/node.stet, src/node_rules.stet and the modules that they use).

**Proved of references:**
- A program holds what it has made or loaded, and keeps each reference until it drops that one. An object keeps each field until the program unlinks it or the object is freed.
- An object isn't freed as unused while its owner's program holds it, it's protected in transit, it has a listed holder, or another of the owner's objects has a field for it.
- The sender of a reference protects the object until that reference's receipt comes, or it writes off the receiver.
- A receipt waits until the owner has answered the receiver's current registration, unless the receiver is the owner, has let go or knows that the owner is buried.
- A holder's registration numbers for an object rise, and a release only names a registration that has ended.
- Once a registration has reached the owner, no older release unlists its holder, whichever arrives first.

**Proved of traces:**
- An answer says truly whether the object is in use at that node. If it isn't, the answer leaves out no field or listed holder there that leads to it.
- A trace finds objects dead only if it has followed every lead in its answers, found nothing in use, and then had a `confirm` from each node involved. It counts only answers and confirmations that have its own number.
- A recheck covers all that the trace saw at a node. The node confirms only if none of that has changed, even if it has changed back.
- A timeout ends every open trace, and a `changed` ends the one that it names. Such a trace sends no `free`, and no trace that has stopped ever goes on.
- `free` names only objects that a trace has found dead.
- If the answers behind that verdict were all true at one moment, then at that moment no chain of fields and listed holders led to those objects from one that was held or being sent.

**Proved of a lookup that isn't refused:**
- It makes the program hold that object. It changes no other hold, no field and no other node, and sends nothing.
- If the program held the object already, its node doesn't change at all.
- Otherwise the node sends no more `confirm` to a trace that has already seen the object there. If the trace is the node's own, it sends no `free`.

**Proved of burials:**
- A node counts another as dead only on the news of its burial, and never from silence.
- It writes off a buried node only when every unburied node has answered `cleared`, for that burial or a later one.
- A node that has sent `cleared` owes none of those buried nodes a receipt, then or later.

**Proved of the simulated network:** a message that comes up gets through unless a fault is in force for it, its receiver has crashed or its sender is buried, and in those cases it doesn't. It uses up one `lose` and one `duplicate` if any are waiting for it.

**Only tested:**
- That a trace frees nothing reachable. The steps above aren't joined into a proof that its answers were all true at one moment, and that the objects stay dead afterward.
- That a lookup is refused when it comes too late for a trace, and that no other lookup of a surviving object is.
- That a trace stops as soon as an answer shows an object in use or a reference gone, and what a silent node keeps alive.
- That all garbage is freed once the network mends and every crashed node is buried, and that the nodes then stop repeating messages. Also that only what's kept for a crashed node waits for a burial.
- That the simulation keeps to the three assumptions above, and buries only crashed nodes.
- That messages come up in order, that the fault commands start and end the right faults, and that a resumed message or a duplicate's copy comes up again.
- What a crash loses, and that nothing carries over to a restarted node but its faults.
- The report: each object is listed once, each link is real, a chain starts at a message only if that can still arrive, and a chain is a shortest one from the first kind of anchor that reaches it.
- That delayed releases, rechecks, confirmations and verdicts leave a round's work in proportion to the number of objects and links.
- That however many rounds there are, what a delay holds of them stays in proportion to the objects and links.
- That each `why` tells how things stand at its own line, and that those that follow each other cost about one report.
- The script language and the report's wording, by examples.

Most of these are tested by random programs that run beside a plain model (src/cluster.tests), on a network that loses, repeats and reorders messages, with traces overlapping. Nothing reachable may be freed at any step. In some worlds nodes fall silent, and objects are made and collected amid the faults. In some they also crash, are buried and restart. In some, lookups race with traces, and each refused one is tried on a copy of the world, where it has to lead to a freed or lost object. Others have a hundred objects or more, so that references move during long traces whose answers come in parts.

**Checked at run time:** the program panics if a verdict names an object that its owner is using, or if a report finds that a freed object can be reached.
