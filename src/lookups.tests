// Whole scripts in which programs look up their objects.
import ./outcomes { Outcome, mistake_in, printed, run }
import ./session { Stop }

// x@a and y@b refer to each other, and nobody holds either.
const dead_cycle = "nodes a b; new x at a; new y at b; send x from a to b; send y from b to a; deliver; link x -> y; link y -> x; drop x at a; drop y at a; drop x at b; drop y at b; deliver"

test "an owner gets back what a remote holder was keeping" {
  script = "nodes a b; new x at a; send x from a to b; deliver; drop x at a"
  expect printed("{script}; why x; lookup x; drop x at b") == """
    x@a survives: program at b -> x@a
    freed: 0
    surviving: 1
      x@a: program at a -> x@a

    """
}

test "an owner gets back what a field was keeping, and one drop undoes two lookups" {
  script = "nodes a; new p at a; new x at a; link p -> x; drop x at a"
  expect printed("{script}; lookup x; lookup x; lookup p; unlink p -> x; why x; drop x at a") == """
    x@a survives: program at a -> x@a
    freed: 1
      x@a: no references left
    surviving: 1
      p@a: program at a -> p@a

    """
}

test "a lookup revives a dead cycle, until the program lets go again" {
  expect printed("{dead_cycle}; lookup y; collect; report; drop y at b") == """
    freed: 0
    surviving: 2
      x@a: program at b -> y@b -> x@a
      y@b: program at b -> y@b
    freed: 2
      x@a: found dead by the trace of x
      y@b: found dead by the trace of x
    surviving: 0

    """
}

test "an owner hands back what it kept for a crashed node" {
  script =
    "nodes a b; new x at a; new w at a; link x -> w; drop w at a; send x from a to b; deliver"
  lines = "drop x at a; crash b; why w; lookup x; restart b; send x from a to b; drop x at a"
  expect printed("{script}; {lines}") == """
    w@a survives: kept for crashed b -> x@a -> w@a
    freed: 0
    surviving: 2
      x@a: program at b -> x@a
      w@a: program at b -> x@a -> w@a

    """
}

test "a lookup sends nothing, so it works at a silent node" {
  script = "nodes a; new x at a; link x -> x; drop x at a; silence a"
  expect printed("{script}; lookup x; deliver; why x; unlink x -> x", shows_messages: true) == """
    x@a survives: program at a -> x@a
    freed: 0
    surviving: 1
      x@a: program at a -> x@a

    """
}

test "a freed object can't be looked up, even after its owner has crashed" {
  script = "nodes a; new x at a; drop x at a"
  expect run("{script}; why x; lookup x") == Outcome {
    output: "x@a was freed: no references left\n",
    stop: Stop { line_number: 5, message: "x has been freed" },
  }

  expect mistake_in("{script}; crash a; lookup x") == "x has been freed"
}

test "a lost object can't be looked up, even if its restarted owner has a reference to it" {
  script = "nodes a b; new y at b; send y from b to a; deliver; crash b"
  expect mistake_in("{script}; lookup y") == "y was lost"
  expect run("{script}; restart b; send y from a to b; drop y at a; deliver; why y; lookup y")
    == Outcome {
      output: "y@b was lost: program at b -> y@b\n",
      stop: Stop { line_number: 11, message: "y was lost" },
    }
}

test "a lookup names no node" {
  expect run("nodes a; new x at a; lookup x at a")
    == Outcome { output: "", stop: Stop { line_number: 3, message: "expected 'lookup OBJECT'" } }
}

const named = "y is being freed by a trace"
const confirmed = "y may be freed by a trace that b has confirmed"

test "another node's lookup stops a trace, until that node has confirmed it" {
  // The messages are a probe, its answer, a recheck, its confirmation, and then the verdict.
  (count, outcome) = each(
    (0, "trace of x: y is in use at b"),
    (1, "trace of x: y changed at b"),
    (2, "trace of x: y changed at b"),
    (3, confirmed),
    (4, named),
    (5, "y has been freed"),
  )
  Outcome { output, stop } = run("{dead_cycle}; trace x; deliver {count}; lookup y")
  expect (stop?.message else output.lines()[0]) == outcome
}

test "a trace says whether it met an object in use, or one that was looked up behind it" {
  script = """
    nodes a b; new x at a; new y at b; send x from a to b; send y from b to a; deliver
    link x -> y; link y -> x; drop x at a; drop y at a; drop x at b; trace x; deliver
    drop y at b; trace x; deliver 2; lookup y; deliver
    """
  expect printed(script) == """
    trace of x: y is in use at b
    trace of x: y changed at b
    freed: 0
    surviving: 2
      x@a: program at b -> y@b -> x@a
      y@b: program at b -> y@b

    """
}

test "an object that still survives can be too late to look up" {
  expect run("{dead_cycle}; trace x; deliver 3; why y; lookup y") == Outcome {
    output: "y@b survives: dead cycle -> x@a -> y@b\n",
    stop: Stop { line_number: 17, message: confirmed },
  }
}

test "the tracer's own lookup stops its trace at any time, and the verdict comes later" {
  (count, verdict) = each((0, "is in use"), (1, "is in use"), (2, "changed"), (3, "changed"))
  expect printed("{dead_cycle}; trace x; deliver {count}; lookup x; why y") == """
    y@b survives: program at a -> x@a -> y@b
    trace of x: x {verdict} at a
    freed: 0
    surviving: 2
      x@a: program at a -> x@a
      y@b: program at a -> x@a -> y@b

    """
}

test "a lookup is refused while the verdict is on its way or lost, and the object still goes" {
  fault = each("delay free from a to b", "lose free from a to b")
  script = "{dead_cycle}; {fault}; delay release from a to b; trace x; deliver"
  expect mistake_in("{script}; lookup y") == named
  expect mistake_in("{script}; timeout; crash a; lookup y") == named
  expect printed("{script}; resume release from a to b").ends_with("surviving: 0\n")
}

test "a confirmation bars a lookup only while its trace can reach a verdict" {
  delay = "delay confirm from b to a; trace x; deliver"
  (lines, mistake) = each(
    (delay, confirmed),
    ("duplicate confirm from b to a; lose confirm from b to a; trace x; deliver 4", confirmed),
    ("{delay}; timeout", "none"),
    ("{delay}; delay confirm from a to b; collect", "none"),
    ("{delay}; crash a", "none"),
    ("{delay}; nodes c; crash a; restart a", "none"),  // y stays until c has answered b
    ("{delay}; lookup x; drop x at a", "none"),
    ("lose confirm from b to a; trace x; deliver", "none"),
    ("duplicate recheck from a to b; lose confirm from b to a; trace x; deliver 3", confirmed),
    ("trace x; deliver 3; silence b; deliver", "none"),
  )
  script = "{dead_cycle}; {lines}; lookup y; wake b; resume confirm from b to a"
  expect mistake_in(script) == mistake
  if mistake == "none" {
    expect printed(script).contains("  y@b: program at b -> y@b\n")
  }
}

test "a repeated recheck doesn't bar a lookup that it would see" {
  faults = "duplicate recheck from a to b; lose confirm from b to a"
  script = "{dead_cycle}; {faults}; trace x; deliver 3; delay recheck from a to b; deliver"
  expect printed("{script}; lookup y; resume recheck from a to b")
    .starts_with("trace of x: y changed at b\nfreed: 0\n")
}

test "a lookup of another object neither stops a trace nor hides an earlier lookup" {
  script = "{dead_cycle}; new p at a; link p -> p; drop p at a; trace x; deliver 3"
  expect printed("{script}; lookup p").starts_with("trace of x: found 2 dead objects\n")
  expect printed("{script}; lookup x; lookup p").starts_with("trace of x: x changed at a\n")
}

test "a confirmation from one node doesn't bar a lookup if another can't confirm" {
  // y@b and z@c refer to each other too, and b confirms while c's recheck is held back.
  third = "nodes c; new z at c; lookup y; send y from b to c; send z from c to b; deliver"
  links = "link y -> z; link z -> y; drop y at b; drop z at b; drop y at c; drop z at c"
  script = "{dead_cycle}; {third}; {links}; delay recheck from a to c; trace x; deliver"
  held = "delay confirm from c to a; resume recheck from a to c; deliver"
  (lines, mistake) = each(
    ("", confirmed),
    ("lookup z", "none"),
    ("crash c", "none"),
    ("{held}; crash c", confirmed),
    ("{held}; crash c; bury c", "none"),
  )
  expect mistake_in("{script}; {lines}; lookup y; resume recheck from a to c") == mistake
}

test "what only hangs from a dead cycle can be looked up at any point in its trace" {
  script = "{dead_cycle}; new w at b; lookup y; link y -> w; drop y at b; drop w at b"
  expect printed("{script}; trace x; deliver {each(0..5)}; lookup w") == """
    trace of x: found 2 dead objects
    freed: 2
      x@a: found dead by the trace of x
      y@b: found dead by the trace of x
    surviving: 1
      w@b: program at b -> w@b

    """
}
