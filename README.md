# remote-gc

remote-gc is for authors of remote object systems, who need memory back when nobody can reach an object anymore. It simulates several nodes that hold references to each other's objects, and collects their garbage, including dead cycles that span several nodes.

You write a script that creates objects, passes references around and drops them. It can also disturb the network and crash nodes. The command then lists what was freed, and gives the chain of references that keeps each survivor alive.

## A first run
This script is examples/cycle.txt. Each node has a running program, which holds the objects that it makes or is sent until it drops them.

    # x and y refer to each other across two nodes. Only z is still held at the end.
    nodes a b
    new x at a
    new y at b
    new z at b
    send x from a to b
    send y from b to a
    send z from b to a
    deliver
    link x -> y
    link y -> x
    drop y at a
    drop x at b
    drop y at b
    drop z at b
    why y          # a's program still holds x
    drop x at a

Build the command with `stet build`, and then run the script:

    $ tmp/main examples/cycle.txt
    y@b survives: program at a -> x@a -> y@b
    freed: 2
      x@a: found dead by the trace of x
      y@b: found dead by the trace of x
    surviving: 1
      z@b: program at a -> z@b

The first line answers `why y`, and the rest is the report that ends every script. `x@a` is the object x, which was made at node a. By the end, x and y only keep each other, so both are freed. The program at a still holds z.

With no file, the script comes from standard input. The option `--messages`, or `-m`, also prints every message between the nodes. The folder examples/ has more scripts, which show a late release, a silent node, a crash and a lookup.

The exit code is 1 for a mistake in the script, 2 for a bad option or an unreadable file, and 3 for lost output. A closed pipe, as with `| head`, ends the command quietly with 141.

## The words that this page uses
- An object's **owner** is the node where it was made. The object never moves, and only its owner can free it.
- A **holder** is another node that has a reference to the object, either in its program or in a field of one of its own objects. The owner keeps a list of the holders, and a holder that lets go tells the owner with a *release*.
- A **suspect** is an object that its owner still keeps, though the owner's program can't reach it without leaving the node. It may be in use elsewhere, or it may be part of a dead cycle.
- A **trace** finds out which. The owner works backward from the suspect, through its holders and whatever refers to it, in search of a program that still uses any of them. The trace's *verdict* is either that all it found is dead, or that something stopped it.
- A **collection** has the nodes take turns to trace their suspects, until nothing more can be freed. One node's turn is a *round*.

## Writing a script
Each line is a command, and `#` starts a comment. A line ends with LF, CR LF or CR, and a script may mix them. Every script ends with an implied `collect` and `report`.

| Command | What happens |
|-|-|
| `nodes a b c` | Adds nodes, each with a running program. |
| `new x at a` | The program at a creates x, and holds it. |
| `send x from a to b` | The program at a sends a copy of its reference. The one at b holds x once that's delivered. |
| `drop x at a` | The program at a lets go of x. |
| `link x -> y` | The program at x's owner, which must hold both, gives x a field for y. |
| `unlink x -> y`, `load x -> y` | That program, which must hold x, removes the field, or reads it and so holds y. |
| `lookup x` | The program at x's owner holds x again, at once, whatever was keeping it. It prints nothing and sends no message. |
| `deliver`, `deliver 3` | Messages come up in order until there are none, or just the next three do. |
| `trace x` | x's owner begins a trace. The verdict is printed when it comes. |
| `timeout` | Open traces give up, and unanswered references, registrations, releases and inquiries are sent again. |
| `collect` | Delivers, times out and traces, until nothing more can be freed. |
| `report`, `why x` | Prints the report so far, or one object's line with its whole chain. |
| `silence b`, `wake b` | In between, every message to or from b is lost. Its program still runs. |
| `delay KIND from a to b`, `resume KIND from a to b` | In between, those messages are held back. They all come up after the `resume`. |
| `lose KIND from a to b`, `duplicate KIND from a to b` | The next such message is lost, or comes twice. |
| `crash b` | b's program stops and its memory is wiped, so its objects are *lost*. Nobody is told. Every message to it is lost, but those that it had sent can still arrive. |
| `bury b` | Tells every running node at once, even a silent one, that b has crashed. From then on, the crashed b's messages are lost too, and what was kept only for it can be freed. |
| `restart b` | Buries the crashed b if need be, and starts a new b with an empty memory. Only the faults ordered for its name carry over. |

A KIND is one of the fourteen messages that are in bold under "How the nodes work".

A node that's down can't `new`, `send`, `drop` or `crash`, and only such a node can be buried or restarted. Programs can still pass around a reference to a lost object, but it keeps nothing alive. The object can't be traced or looked up, or be on the left of `link`, `unlink` or `load`.

A name keeps nothing alive, so `lookup` of a freed object is a mistake. So is a lookup that comes too late to stop another node's trace, since it would get an object whose fields lead to a freed one. It gets one of two messages:
- `y may be freed by a trace that b has confirmed` means that the trace can still reach its verdict. After a `timeout` it can't.
- `y is being freed by a trace` means that the verdict has been reached, though b hasn't heard it and the report still lists y as surviving.

NOTES.md has the finer rules.

## Reading the report
The report lists the freed objects, then the lost ones if there are any, and then the survivors. It shows the last eight objects of a chain, and `why` shows them all.

The chain of a survivor that can be reached starts with `program at a` or `message from a to b`. Garbage that the nodes can't free yet starts with `kept for crashed b`, `a awaits a receipt from b`, `a awaits a release from b` or `dead cycle`. A lost object has its chain from a program or a message, or else is `out of reach`.

## How the nodes work
- **Passing a reference.** The sender of a **reference** protects the object until it gets a **receipt**. A new holder sends the owner a numbered **register**, and sends the receipt when the owner answers **registered**, or when it has let go again. So the object is always either listed or protected.
- **Letting go.** A holder's **release** names the registration that it ends, so a late one can't cancel a newer one. The owner answers **released**. An object with no references left is freed at once.
- **Tracing.** The suspect's owner sends a **probe** to each holder, and the **answer** says whether the object is in use there, or else what leads to it. If nothing turns out to be in use, a **recheck** asks each node whether those references are as they were, and it replies **confirm** or **changed**. Only when all have confirmed does **free** go to the owners. A lookup counts as a change, and the node that began the trace checks for its own lookups once more before the verdict.
- **Burying.** A dead node may have passed a reference to a holder that isn't listed yet. So a node that keeps anything for a buried one first sends **inquire** to every unburied node. Each answers **cleared** once no reference that it got from a buried node is waiting for its registration. When all have answered, the node *writes off* the buried ones: it unlists them, and stops protecting what it sent them. Both messages have the number of burials so far, and another burial starts the inquiry again. A reference to a buried node's object isn't registered or released.

In its round, a node first *surveys* all its suspects with one set of probes, and traces only those that look dead. If one of those meets a reference whose release hasn't arrived, the node probes again wherever its traces may have freed something, so that no more of them are wasted that way. If other faults make the traces repeat each other's work, it traces the rest together.

Two things are decided by the simulation, because no real node could know them. It refuses a lookup that's too late, although a lookup sends no message and an owner isn't told when a trace gives up. It also keeps a collection from repeating a request that's stuck behind a delay, although a node can't tell a delay from a loss.

## What's proved, and what's only tested
`stet prove` checks the proofs, and `stet test --scripts` runs the tests. The proofs are about the nodes and the network. They say when a message may be sent, and not that it ever is.

### The three rules of SPEC.md
**1. An object that a running program or a message in transit can reach is never freed.** This is proved of objects that go with `no references left`. For those that a trace finds dead, it's only tested.

The proof covers all the nodes together, whatever is lost, repeated or delayed, and whichever nodes crash. It says that two things hold until a trace finds the object dead or its owner crashes:
- An object stays while an unburied node's program holds it, or one of that node's objects has a field for it. That's so even if the reference came by way of nodes that are now buried.
- An object stays while a reference to it has been sent between two unburied nodes, and hasn't arrived.

It assumes that a node only gets messages that were sent to it earlier, that all nodes hear of burials in the same order, and that the news of each lists all the unburied nodes.

For a trace, it's proved that if the answers behind its verdict were all true at one moment, then nothing that was held or being sent led to those objects at that moment. That there was such a moment, and that the objects stay dead afterward, is only tested. As a last check at run time, the program panics if a verdict names an object that its owner is using, or if a report finds that a freed object can be reached.

**2. A late release can't cancel a newer reference from the same holder.** This is proved. A holder's registration numbers for an object rise, and a release only names a registration that has ended. Once a registration has reached the owner, no older release unlists its holder, whichever arrives first. So a holder that has heard `registered` stays listed until it gives up the reference or is buried, with the same assumptions and the same two exceptions as in rule 1.

**3. A trace that meets a silent node or a changed reference frees nothing.** The steps that make this so are each proved of a node by itself, but they aren't joined into one proof about all the nodes.
- An answer says truly whether the object is in use at that node. If it isn't, the answer leaves out no field or listed holder there that leads to it.
- A trace finds objects dead only if it has followed every lead in its answers, found nothing in use, and then had a `confirm` from each node involved. It counts only answers and confirmations that have its own number, and `free` names only objects that it has found dead.
- A recheck covers all that the trace saw at a node. The node confirms only if none of that has changed, even if it has changed back.
- A timeout ends every open trace, and a `changed` ends the one that it names. Such a trace sends no `free`, and no trace that has stopped ever goes on.

It's only tested that a trace stops as soon as an answer shows an object in use or a reference gone, and what a silent node keeps alive.

### What else is proved
- **References.** A program holds what it has made or loaded until it drops that, and an object keeps each field until it's unlinked or the object is freed. A sender protects an object until the receipt comes, or it writes off the receiver. A receipt waits until the owner has answered the receiver's current registration, unless the receiver is the owner, has let go or knows that the owner is buried.
- **Lookups.** One that isn't refused makes the program hold the object. It changes no other hold, no field and no other node, and sends nothing. If the program held the object already, its node doesn't change at all. Otherwise the node sends no more `confirm` to a trace that has already seen the object there, and no `free` if that trace is its own.
- **Burials.** A node counts another as dead only on the news of its burial, and never from silence. It writes that node off only when every unburied node has answered `cleared`, for that burial or a later one. A node that has sent `cleared` owes none of those buried nodes a receipt, then or later.
- **The network.** A message that comes up gets through unless a fault is in force for it, its receiver has crashed or its sender is buried, and in those cases it doesn't. It uses up one `lose` and one `duplicate` if any are waiting for it.

### What else is only tested
- **Garbage does go.** All of it is freed once the network mends and every crashed node is buried, and the nodes then stop repeating messages. Only what's kept for a crashed node waits for a burial.
- **The simulation is faithful.** It keeps to rule 1's assumptions, and buries only crashed nodes. Messages come up in order, and the commands for faults, crashes and restarts do what the table says. A lookup of a surviving object is refused just when it's too late.
- **Scripts and reports are right.** A script's commands reach the nodes, and the report and each `why` tell how things stand at their own line. Each object is listed once, each link is real, and a chain starts at a message only if that can still arrive. A chain is a shortest one from the first kind of start that reaches its object, in the order above.
- **The work stays in proportion.** Delayed releases, rechecks, confirmations and verdicts leave a round's work in proportion to the objects and links, whatever the graph, for a given number of nodes. What a delay holds stays in proportion to them too, however many rounds there are. The `why` lines that follow each other cost about one report.

Most of this is tested by random programs that run beside a plain model, on a network that loses, repeats and reorders messages, with traces overlapping. Nothing reachable may be freed at any step. In some runs nodes fall silent, crash and restart, and in some, references move during long traces. In others, lookups race with traces, and each refused one is tried on a copy, where it has to lead to a freed or lost object. The script language and the report's wording are tested by examples.

## How long it takes
A ring of a million objects on five nodes takes about 9 s and 1.7 GB. A dead list or index of 100,000 objects takes about a second under a delayed release. A script that buries the holder of 100,000 objects takes about half a second.

The time can grow with the square of a script's size in these cases:
- **Many `collect` lines.** Each surveys every suspect again. A `collect` after each of 10,000 objects that another node holds takes about half a minute.
- **Many rounds in one collection.** Each surveys everything again. A collection may need one for each `lose`, or while messages are delayed, one for each cycle in a chain of dead cycles. Such a chain of 16,000 objects takes over a minute, in 33 MB.
- **Many nodes.** Each makes its own survey. A live object that has links to and from 2,000 nodes takes about 10 s. After a late release, a survey may also ask about an object once for each of its holders.
- **Many `timeout` or `trace` lines.** Each sends its own messages. They take memory while they're queued or delayed, so that can grow with the square too.
- **Many burials.** At each, every node looks through its whole memory.
- **Many lookups amid many stuck traces.** For each open trace that the owner has confirmed, one lookup may search all the messages that are under way.
- **Many `why` lines with other commands between them.** Those that follow each other cost about one report together, and any other command starts that again.

## Where things are in src/
| To see | Start with |
|-|-|
| how a script is run and reported | session.stet, script.stet, survivors.stet and report.stet |
| the rules that a node follows | node.stet and its parts, with trace.stet and survey.stet |
| the simulation around the nodes | cluster.stet, cluster_collection.stet and network.stet |
| the two things that only the simulation can decide | lookup_guard.stet and backlog.stet |
| the proofs about all the nodes together | node_safety.stet |
| the random tests | random_runs.tests, which runs world.tests beside model.tests, ledger.tests and audit.tests |

The scripts in test/ run the examples and the large inputs through the built program.
