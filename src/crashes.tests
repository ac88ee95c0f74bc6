// Whole scripts in which nodes crash.
import ./outcomes { Outcome, mistake_in, printed, run }
import ./session { Stop }

fn first_line(script: Str) -> Text { printed(script).lines()[0] }

// Only the program at b holds x@a.
const lent = "nodes a b c d; new x at a; send x from a to b; deliver; drop x at a"

test "a crash loses a node's objects, and what the others kept for it stays" {
  script = "{lent}; new w at b; new y at b; new v at b; send y from b to a; deliver; drop w at b"
  expect printed("{script}; crash b") == """
    freed: 1
      w@b: no references left
    lost: 2
      y@b: program at a -> y@b
      v@b: out of reach
    surviving: 1
      x@a: kept for crashed b -> x@a

    """
}

test "a report has no part for lost objects if there are none" {
  expect printed("{lent}; crash c") == "freed: 0\nsurviving: 1\n  x@a: program at b -> x@a\n"
}

test "a chain starts at a message only if that can still arrive" {
  (lines, anchor) = each(
    ("crash b", "message from b to c"),
    ("delay reference from b to c; deliver; crash b", "message from b to c"),
    ("crash b; deliver", "program at c"),
    ("lose reference from b to c; deliver; crash b", "kept for crashed b"),
    ("crash b; silence c; deliver", "kept for crashed b"),
    ("duplicate reference from b to c; crash b; deliver 1; drop x at c", "kept for crashed b"),
    ("crash b; bury b", "kept for crashed b"),
    ("drop x at b; crash c", "kept for crashed c"),
  )
  expect first_line("{lent}; send x from b to c; {lines}; why x") == "x@a survives: {anchor} -> x@a"
}

test "a crashed node ranks after programs and messages, and before receipts" {
  (lines, chain) = each(
    ("deliver", "program at c -> p@a -> x@a"),
    ("", "message from a to c -> p@a -> x@a"),
    ("deliver 1; drop p at c", "kept for crashed b -> x@a"),
  )
  script = "nodes a b c; new x at a; new p at a; link p -> x; send x from a to b; deliver; crash b"
  expect first_line("{script}; drop x at a; send p from a to c; drop p at a; {lines}; why x")
    == "x@a survives: {chain}"
  expect first_line(
    "{lent}; send x from b to c; drop x at b; deliver 1; drop x at c; crash b; why x"
  ) == "x@a survives: kept for crashed b -> x@a"
}

test "only a program or a message can reach a lost object" {
  (lines, chain) = each(
    ("", "program at a -> p@a -> y@b"),
    ("send p from a to c; drop p at a", "message from a to c -> p@a -> y@b"),
    ("send p from a to b; drop p at a", "out of reach"),
    ("link p -> p; drop p at a", "out of reach"),
  )
  script = "nodes a b c; new p at a; new y at b; send y from b to a; deliver; link p -> y"
  expect first_line("{script}; drop y at a; crash b; {lines}; why y") == "y@b was lost: {chain}"
}

test "a summary shortens a lost object's long chain, and why gives all of it" {
  var script = "nodes a b; new 9 at b; send 9 from b to a; deliver"
  for n in reverse 0..9 {
    script.add("; new {n} at a; link {n} -> {n + 1}; drop {n + 1} at a")
  }

  output = printed("{script}; crash b; why 9")
  end = "2@a -> 3@a -> 4@a -> 5@a -> 6@a -> 7@a -> 8@a -> 9@b"
  expect output.starts_with("9@b was lost: program at a -> 0@a -> 1@a -> {end}\n")
  expect output.contains("lost: 1\n  9@b: program at a -> (2 more) -> {end}\n")
}

test "what's kept for a crashed node may refer to an object that a trace has freed" {
  // x is in a dead cycle with y@b, and has a field for z@c. Only c hears the verdict.
  script = """
    nodes a b c; new x at a; new y at b; new z at c
    send x from a to b; send y from b to a; send z from c to a; deliver
    link x -> y; link y -> x; link x -> z
    drop x at a; drop y at a; drop z at a; drop x at b; drop y at b; drop z at c
    delay free from c to a; delay free from c to b; trace z; deliver; crash b
    """
  expect printed(script).ends_with("surviving: 1\n  x@a: kept for crashed b -> x@a\n")
}

test "a node that's down does nothing, and a lost object has no fields" {
  (line, message) = each(
    ("new v at b", "b is down"),
    ("drop x at b", "b is down"),
    ("send x from b to a", "b is down"),
    ("crash b", "b is down"),
    ("trace y", "y was lost"),
    ("link y -> x", "y was lost"),
    ("unlink y -> x", "y was lost"),
    ("load y -> x", "y was lost"),
    ("trace w", "w has been freed"),
    ("link w -> x", "the program at b doesn't hold w"),
    ("drop y at c", "the program at c doesn't hold y, which is still in transit"),
    ("crash", "expected 'crash NODE'"),
  )
  script = "{lent}; new y at b; link y -> x; new w at b; drop w at b; send y from b to c"
  expect mistake_in("{script}; crash b; {line}") == message
}

test "a burial frees what was kept for the crashed node" {
  script = "nodes a b; new x at a; new y at b; send x from a to b; send y from b to a; deliver"
  expect printed("{script}; drop x at a; crash b; collect; report; bury b") == """
    freed: 0
    lost: 1
      y@b: program at a -> y@b
    surviving: 1
      x@a: kept for crashed b -> x@a
    freed: 1
      x@a: no references left
    lost: 1
      y@b: program at a -> y@b
    surviving: 0

    """
}

test "a cycle that a crashed node held is traced after the burial" {
  script = """
    nodes a b c; new p at a; new y at b; new x at a; new z at c
    send y from b to a; send x from a to b; send x from a to c; send z from c to a; deliver
    link p -> y; link y -> x; link x -> z; link z -> x
    drop y at a; drop y at b; drop x at a; drop x at b; drop x at c; drop z at a; drop z at c
    deliver; crash b; trace x; deliver; timeout; why z; bury b; collect; why y; unlink p -> y
    """
  expect printed(script) == """
    trace of x: no answer from b
    z@c survives: kept for crashed b -> x@a -> z@c
    y@b was lost: program at a -> p@a -> y@b
    freed: 2
      x@a: found dead by the trace of x
      z@c: found dead by the trace of x
    lost: 1
      y@b: out of reach
    surviving: 1
      p@a: program at a -> p@a

    """
}

test "a reference from a crashed node counts only if it arrives before the burial" {
  script = """
    nodes a b c; new x at a; new w at a; send x from a to b; send w from a to b; deliver
    drop x at a; drop w at a; send x from b to c; send w from b to c
    crash b; why w; deliver 1; bury b
    """
  expect printed(script) == """
    w@a survives: message from b to c -> w@a
    freed: 1
      w@a: no references left
    surviving: 1
      x@a: program at c -> x@a

    """
}

const x_is_freed = "freed: 1\n  x@a: no references left\nsurviving: 0\n"

test "what a buried node passed on stays while its new holder isn't listed yet" {
  script = """
    nodes a b c; new x at a; send x from a to b; deliver; drop x at a
    delay register from c to a; send x from b to c; deliver; crash b; bury b; collect; why x
    resume register from c to a; collect; why x; drop x at c
    """
  expect printed(script) == "x@a survives: program at c -> x@a\n".repeat(2) + x_is_freed
}

test "it stays even if it's passed on again, to a node that has answered the inquiry" {
  script = """
    {lent}; delay register from c to a; delay register from d to a; send x from b to c; deliver
    crash b; bury b; deliver; send x from c to d; deliver; crash c; bury c; collect; why x
    resume register from c to a; resume register from d to a; collect; drop x at d
    """
  expect printed(script) == "x@a survives: program at d -> x@a\n" + x_is_freed
}

test "an answer from before the latest burial doesn't count, however late it comes" {
  script = """
    {lent}; delay register from c to a; delay register from d to a; delay cleared from d to a
    send x from b to c; deliver; crash b; bury b; deliver; send x from c to d; deliver
    crash c; bury c; resume cleared from d to a; collect; why x
    """
  expect first_line(script) == "x@a survives: program at d -> x@a"
}

test "a sender goes on protecting what a buried node passed on before it was listed" {
  script = """
    {lent}; delay register from c to a; delay register from d to a
    send x from b to c; drop x at b; deliver; send x from c to d; deliver
    crash c; bury c; collect; why x; resume register from d to a; collect; drop x at d
    """
  expect printed(script) == "x@a survives: program at d -> x@a\n" + x_is_freed
}

test "what was kept for a buried node waits for an unburied one, and other garbage doesn't" {
  cycle = """
    new p at a; new q at d; send p from a to d; send q from d to a; deliver
    link p -> q; link q -> p; drop p at a; drop q at a; drop p at d; drop q at d
    """
  expect printed("{lent}; crash b; crash c; bury b; {cycle}; collect; report; bury c") == """
    freed: 2
      p@a: found dead by the trace of p
      q@d: found dead by the trace of p
    surviving: 1
      x@a: kept for crashed b -> x@a
    freed: 3
      p@a: found dead by the trace of p
      q@d: found dead by the trace of p
      x@a: no references left
    surviving: 0

    """
}

test "an inquiry is repeated until it's answered" {
  lines = each(
    "lose inquire from a to c; lose inquire from a to c; bury b",
    "lose cleared from c to a; lose cleared from c to a; bury b",
    "duplicate cleared from c to a; bury b; bury b",
    "delay cleared from c to a; bury b; collect; resume cleared from c to a",
    "silence a; bury b; collect; wake a",
  )
  expect printed("{lent}; crash b; {lines}") == x_is_freed
}

test "an inquiry's messages are shown, and only a node that keeps something sends one" {
  script = "{lent}; crash b; bury b; bury b"
  expect printed(script, shows_messages: true).ends_with("""
    b to a: receipt #0
    a to c: inquire #1
    a to d: inquire #1
    c to a: cleared #1
    d to a: cleared #1
    {x_is_freed}
    """)
}

test "a buried node is still down after it has been written off" {
  script = """
    nodes a b c; new x at a; send x from a to b; deliver; drop x at a
    crash b; bury b; deliver; why x; new v at b
    """
  expect run(script, shows_messages: true) == Outcome {
    output: """
      a to b: reference x #0
      b to a: register x #1
      a to b: registered x #1
      b to a: receipt #0
      a to c: inquire #1
      c to a: cleared #1
      x@a was freed: no references left

      """,
    stop: Stop { line_number: 10, message: "b is down" },
  }
}

test "what's sent to a buried node isn't kept, even by a node that was added later" {
  (before, sender) = each(("", "a"), ("send x from a to b", "a"), ("", "e"))
  script = "nodes a b; new x at a; {before}; crash b; bury b; nodes e; send x from a to e; deliver"
  expect printed("{script}; send x from {sender} to b; drop x at a; drop x at e") == x_is_freed
}

test "only a node that's down can be buried" {
  script = """
    nodes a b; new x at a; send x from a to b; deliver; drop x at a
    silence b; collect; why x; bury b
    """
  expect run(script) == Outcome {
    output: "x@a survives: program at b -> x@a\n",
    stop: Stop { line_number: 9, message: "b is running" },
  }
}

test "nothing that was sent to or by a crashed node counts after its restart" {
  script = """
    nodes a b; new x at a; new w at a; send x from a to b; deliver
    delay release from b to a; drop x at b; deliver; crash b; send w from a to b; drop w at a; why w
    restart b; send x from a to b; drop x at a; deliver; resume release from b to a
    """
  expect printed(script) == """
    w@a survives: kept for crashed b -> w@a
    freed: 1
      w@a: no references left
    surviving: 1
      x@a: program at b -> x@a

    """
}

test "a restarted node can use a reference to what it lost, but not the object itself" {
  script = """
    nodes a b; new y at b; send y from b to a; deliver; crash b; restart b
    new v at b; send v from b to a; send y from a to b; drop y at a; deliver
    link v -> y; drop y at b; drop v at b; collect; report
    send v from a to b; deliver; load v -> y; link y -> v
    """
  expect run(script) == Outcome {
    output: """
      freed: 0
      lost: 1
        y@b: program at a -> v@b -> y@b
      surviving: 1
        v@b: program at a -> v@b

      """,
    stop: Stop { line_number: 20, message: "y was lost" },
  }
}

test "a fault that was ordered for a name outlasts a restart" {
  fault = each("silence b", "delay reference from a to b", "lose reference from a to b")
  script = "nodes a b; new x at a; {fault}; crash b; restart b; send x from a to b; drop x at a"
  expect first_line("{script}; deliver; why x") == "x@a survives: message from a to b -> x@a"
}

test "a restarted node may crash again, and its earlier life is still named" {
  script = "{lent}; crash b; silence c; restart b; new y at b; collect; why x; crash b; restart b"
  expect printed("{script}; wake c") == """
    x@a survives: kept for crashed b -> x@a
    freed: 1
      x@a: no references left
    lost: 1
      y@b: out of reach
    surviving: 0

    """
}

test "a restarted node keeps its turn in a collection" {
  script = """
    nodes a b; crash a; restart a; new x at a; new y at b; send x from a to b; send y from b to a
    deliver; link x -> y; link y -> x; drop x at a; drop y at a; drop x at b; drop y at b
    """
  expect printed(script).contains("y@b: found dead by the trace of x")
}

test "a restarted node is running, and holds nothing" {
  (line, message) = each(
    ("restart b", "b is running"),
    ("bury b", "b is running"),
    ("silence c; restart c", "c is running"),
    ("drop x at b", "the program at b doesn't hold x"),
    ("link w -> x", "the program at b doesn't hold w"),
    ("crash b; bury b; restart b; new v at b", "none"),
  )
  script = "{lent}; new w at b; drop w at b; send x from b to a; deliver; send x from a to b"
  expect mistake_in("{script}; crash b; restart b; {line}") == message
}
