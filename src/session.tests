import ./outcomes { Outcome, printed, run }

// x@a and y@b refer to each other, and only the program at b holds one of them, y.
const cycle = """
  nodes a b c; new x at a; new y at b; send x from a to b; send y from b to a; deliver
  link x -> y; link y -> x; drop x at a; drop y at a; drop x at b
  """

fn after_cycle(lines: Str) -> Text { printed("{cycle}; {lines}") }

test "a trace frees a dead cycle" {
  expect after_cycle("drop y at b; trace x") == """
    trace of x: found 2 dead objects
    freed: 2
      x@a: found dead by the trace of x
      y@b: found dead by the trace of x
    surviving: 0

    """
}

test "a trace frees nothing that a program holds, or has in transit" {
  expect after_cycle("trace x").starts_with("trace of x: y is in use at b\nfreed: 0\n")
  expect after_cycle("delay reference from b to c; send y from b to c; drop y at b; trace x")
    .starts_with("trace of x: y is in use at b\nfreed: 0\n")
}

test "a trace that meets a silent node frees nothing" {
  fault = each(
    "silence b",
    "lose probe from a to b",
    "delay answer from b to a",
    "lose recheck from a to b",
    "delay confirm from b to a",
  )
  expect after_cycle("drop y at b; {fault}; trace x; deliver; timeout; report")
    .starts_with("trace of x: no answer from b\nfreed: 0\n")
}

test "a collection's trace that has given up ignores a confirmation that comes late" {
  delays = "drop y at b; delay confirm from b to a; delay confirm from a to b; collect"
  expect after_cycle("{delays}; resume confirm from b to a; deliver; why x")
    .starts_with("x@a survives: dead cycle -> x@a -> y@b -> x@a (last trace: no answer from b)\n")
}

test "a collection finds a dead cycle by itself, once every node can answer" {
  expect after_cycle("drop y at b").starts_with("freed: 2\n")
  expect after_cycle("drop y at b; silence c").starts_with("freed: 2\n")
  expect after_cycle("drop y at b; silence b").starts_with("freed: 0\n")
  expect after_cycle("drop y at b; silence b; collect; wake b").starts_with("freed: 2\n")
  expect after_cycle("collect; drop y at b").starts_with("freed: 2\n")
}

test "a cycle within one node is freed with no messages" {
  expect printed("nodes a; new x at a; link x -> x; drop x at a", shows_messages: true)
    == "trace of x: found 1 dead object\nfreed: 1\n  x@a: found dead by the trace of x\nsurviving: 0\n"
}

test "an owner that misses the verdict frees its part later" {
  expect after_cycle("drop y at b; lose free from a to b")
    .contains("  y@b: no references left\nsurviving: 0")
}

test "a trace frees nothing when a reference slips past its probes" {
  // The program at c holds y until a has been probed, and the program at a holds it from before c
  // is. So no probe finds it held, and only the recheck can tell.
  lines = """
    new z at c; send y from b to c; send z from c to b; deliver
    link y -> z; link z -> y; drop y at b; drop z at b; drop z at c
    delay probe from a to c; trace x; deliver
    send y from c to a; drop y at c; deliver
    resume probe from a to c
    """
  expect after_cycle(lines).starts_with("trace of x: y changed at a\nfreed: 0\n")
}

test "two traces of one cycle free each object once" {
  expect after_cycle("drop y at b; trace x; trace y").contains("freed: 2\n")
}

test "a freed object can't be traced" {
  expect run("nodes a; new x at a; drop x at a; trace x").stop
    == Stop { line_number: 4, message: "x has been freed" }
}

test "a survivor's chain starts with what keeps it" {
  (lines, chain) = each(
    ("", "program at b -> y@b -> x@a"),
    ("send y from b to c; drop y at b", "message from b to c -> y@b -> x@a"),
    (
      "send y from b to c; drop y at b; deliver 1; drop y at c",
      "b awaits a receipt from c -> y@b -> x@a",
    ),
    (
      "send y from b to c; drop y at b; deliver; drop y at c",
      "b awaits a release from c -> y@b -> x@a",
    ),
    ("drop y at b", "dead cycle -> x@a -> y@b -> x@a"),
  )
  expect after_cycle("{lines}; why x").starts_with("x@a survives: {chain}\n")
}

test "of several anchors, a chain starts with the first kind, even if another is nearer" {
  // The earlier kind keeps y, and the later one keeps x itself.
  give_x = "load y -> x; send x from b to c; drop x at b"
  give_y = "send y from b to c; drop y at b"
  (lines, anchor) = each(
    ("{give_x}", "program at b"),
    ("{give_x}; deliver 1; drop x at c; {give_y}", "message from b to c"),
    (
      "{give_x}; deliver; {give_y}; deliver 1; drop x at c; drop y at c",
      "b awaits a receipt from c",
    ),
  )
  expect after_cycle("{lines}; why x").starts_with("x@a survives: {anchor} -> y@b -> x@a\n")
}

test "a dead cycle's chain goes around it by the shortest way" {
  lines = "new z at b; load y -> x; link y -> z; link z -> x; drop x at b; drop y at b; drop z at b"
  expect after_cycle("{lines}; why x")
    .starts_with("x@a survives: dead cycle -> x@a -> y@b -> x@a\n")
}

test "a dead cycle that survives says what stopped its traces" {
  expect after_cycle("drop y at b; silence b") == """
    freed: 0
    surviving: 2
      x@a: dead cycle -> x@a -> y@b -> x@a (last trace: no answer from b)
      y@b: dead cycle -> x@a -> y@b (last trace: no answer from a)

    """
}

test "a dead cycle that a silence kept goes when the node wakes" {
  expect after_cycle("drop y at b; deliver; silence b; collect; report; wake b") == """
    freed: 0
    surviving: 2
      x@a: dead cycle -> x@a -> y@b -> x@a (last trace: no answer from b)
      y@b: dead cycle -> x@a -> y@b (last trace: no answer from a)
    freed: 2
      x@a: found dead by the trace of x
      y@b: found dead by the trace of x
    surviving: 0

    """
}

test "a report lists the freed in the order they went, and survivors in the order they were made" {
  script = """
    nodes a b; new p at a; new q at b; new r at a; new x at b; new y at a; new z at a
    link z -> y; drop y at a; drop r at a; drop q at b; drop p at a
    """
  expect printed(script) == """
    freed: 3
      r@a: no references left
      q@b: no references left
      p@a: no references left
    surviving: 3
      x@b: program at b -> x@b
      y@a: program at a -> z@a -> y@a
      z@a: program at a -> z@a

    """
}

test "a summary shortens a long chain, and why gives all of it" {
  var script = "nodes a; new 0 at a; "
  for n in 1..10 { script.add("new {n} at a; link {n - 1} -> {n}; ") }
  for n in 1..10 { script.add("drop {n} at a; ") }
  lines = printed("{script}new x at a; drop x at a; why 9; why x").lines().map(line => "{line}")
  end = "2@a -> 3@a -> 4@a -> 5@a -> 6@a -> 7@a"
  expect lines[0] == "9@a survives: program at a -> 0@a -> 1@a -> {end} -> 8@a -> 9@a"
  expect lines[1] == "x@a was freed: no references left"
  expect lines.has("  7@a: program at a -> 0@a -> 1@a -> {end}")
  expect lines.has("  9@a: program at a -> (2 more) -> {end} -> 8@a -> 9@a")
}

test "a summary shows up to eight objects of a chain, and counts the rest" {
  var script = "nodes a; "
  for n in 0..10 { script.add("new o{n} at a; ") }
  for n in 1..10 { script.add("link o{n - 1} -> o{n}; ") }
  for n in 1..10 { script.add("drop o{n} at a; ") }
  middle = "o2@a -> o3@a -> o4@a -> o5@a -> o6@a -> o7@a"
  expect printed("{script}why o9") == """
    o9@a survives: program at a -> o0@a -> o1@a -> {middle} -> o8@a -> o9@a
    freed: 0
    surviving: 10
      o0@a: program at a -> o0@a
      o1@a: program at a -> o0@a -> o1@a
      o2@a: program at a -> o0@a -> o1@a -> o2@a
      o3@a: program at a -> o0@a -> o1@a -> o2@a -> o3@a
      o4@a: program at a -> o0@a -> o1@a -> o2@a -> o3@a -> o4@a
      o5@a: program at a -> o0@a -> o1@a -> o2@a -> o3@a -> o4@a -> o5@a
      o6@a: program at a -> o0@a -> o1@a -> o2@a -> o3@a -> o4@a -> o5@a -> o6@a
      o7@a: program at a -> o0@a -> o1@a -> {middle}
      o8@a: program at a -> (1 more) -> o1@a -> {middle} -> o8@a
      o9@a: program at a -> (2 more) -> {middle} -> o8@a -> o9@a

    """
}

test "what a round has learned doesn't outlast it" {
  expect after_cycle("collect; drop y at b; trace x")
    .starts_with("trace of x: found 2 dead objects\n")
}

test "a trace stops when another has freed its objects first" {
  lines = "delay recheck from a to b; drop y at b; trace x; deliver; trace y; deliver 99"
  expect after_cycle("{lines}; resume recheck from a to b")
    .starts_with("trace of y: found 2 dead objects\ntrace of x: x changed at b\n")
}

test "a program reaches an object again through a field" {
  expect after_cycle("load y -> x; unlink y -> x; drop y at b")
    .ends_with("  y@b: program at b -> x@a -> y@b\n")
}

test "a trace's messages are shown, and a repeated one does no harm" {
  script = "{cycle}; drop y at b; duplicate answer from b to a; trace x; deliver 7"
  expect printed(script, shows_messages: true).contains("""
    a to b: probe x #3
    b to a: answer x y #3
    b to a: answer x y #3
    a to b: recheck x y #3
    b to a: confirm #3
    trace of x: found 2 dead objects
    a to b: free y
    a to b: release y #2
    """)
}

test "a loss that's ordered for a message that a silence takes doesn't strike a second one" {
  script = """
    nodes a b; new x at a; lose reference from a to b; silence b; send x from a to b; deliver
    wake b; timeout; deliver; drop x at b
    """
  expect run(script).stop == none
}

table Line | text: Str {
  blank    | ""
  comment  | "# why x"
  command  | "why x"
  remarked | "why x # and not this"
  mistake  | "why"
}

table LineEnd | text: Str {
  lf          | "\n"
  cr          | "\r"
  cr_lf       | "\r\n"
}

test "however its lines end, each of a script's lines is run and counted" (
  lines: List<(LineEnd, Line)>,
) {
  var script = "nodes a\nnew x at a", output = "", stop: Stop? = none
  for index, (end, line) in lines {
    if script.ends_with("\r") and end is :lf { script.add(" ") }  // or they'd be one line end
    script.add("{end.text}{line.text}")
    if stop is not none { continue }
    if line is :command | :remarked { output.add("x@a survives: program at a -> x@a\n") }
    if line is :mistake {
      stop = Stop { line_number: index + 3, message: "expected 'why OBJECT'" }
    }
  }

  if stop is none {
    output.add("freed: 0\nsurviving: 1\n  x@a: program at a -> x@a\n")
  }

  expect run(script) == Outcome { output, stop }
}

test "each why tells how things stand at its own line" {
  script = """
    nodes a b; new x at a; new y at a; link x -> y; why y; why x; drop y at a; why y
    send x from a to b; drop x at a; why y; deliver; why y; lookup y; why y; drop y at a; why y
    crash b; why y; why x; bury b
    """
  expect printed(script) == """
    y@a survives: program at a -> y@a
    x@a survives: program at a -> x@a
    y@a survives: program at a -> x@a -> y@a
    y@a survives: message from a to b -> x@a -> y@a
    y@a survives: program at b -> x@a -> y@a
    y@a survives: program at a -> y@a
    y@a survives: program at b -> x@a -> y@a
    y@a survives: kept for crashed b -> x@a -> y@a
    x@a survives: kept for crashed b -> x@a
    freed: 2
      x@a: no references left
      y@a: no references left
    surviving: 0

    """
}

const moves: List<Text> = [
  "drop y at b", "drop y at c", "drop x at a", "send y from b to c", "lookup x", "load y -> x",
  "unlink y -> x", "deliver 1", "deliver", "trace x", "timeout", "collect", "silence b", "wake b",
  "crash c", "crash b", "bury b", "restart c",
]

fn answers_in(script: Str) -> List<Text> {
  printed(script).lines().filter_map(line => if line.starts_with("x@") or line.starts_with("y@") {
    "{line}"
  } else {
    none
  })
}

// The script so far is run again for each move, so a long one would be slow.
type Picks = List<u8> where it.size <= 40

test "a why says the same whatever was asked before it" (picks: Picks) {
  var quiet = "{cycle}; ", asking = copy quiet, expected = List<Text>()
  for pick in picks {
    move = moves[Int(pick) % moves.size]
    if run(quiet + move).stop is not none { continue }
    quiet.add("{move}; ")
    asking.add("{move}; why x; why y; ")
    for name in ["x", "y"] { expected.append(answers_in("{quiet}why {name}")) }
  }

  expect answers_in(asking) == expected
}
