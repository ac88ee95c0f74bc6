// Whole scripts in which dead objects are collected under a delay.
import ./outcomes { printed }

test "a sender keeps an object until its delayed receipt comes" {
  script = """
    nodes a b; new x at a; delay receipt from b to a; send x from a to b; drop x at a; deliver
    drop x at b; collect; why x; resume receipt from b to a
    """
  expect printed(script) == """
    x@a survives: a awaits a receipt from b -> x@a
    freed: 1
      x@a: no references left
    surviving: 0

    """
}

test "a collection doesn't repeat a delayed reference, but a timeout does" {
  script = """
    nodes a b; new x at a; delay reference from a to b; send x from a to b; collect; collect
    why x; timeout; deliver; resume reference from a to b
    """
  expect printed(script, shows_messages: true) == """
    a to b: reference x #0 (delayed)
    x@a survives: program at a -> x@a
    a to b: reference x #0 (delayed)
    a to b: reference x #0
    a to b: reference x #0
    b to a: register x #3
    a to b: registered x #3
    b to a: receipt #0
    freed: 0
    surviving: 1
      x@a: program at a -> x@a

    """
}

// `from` is at `here` and `to` is at `there`.
fn link_across(from: Str, here: Str, to: Str, there: Str) -> Text {
  "send {to} from {there} to {here}; deliver; link {from} -> {to}; drop {to} at {here}; "
}

// A table at b points to t and to each item of a list, which are at a.
fn dead_list(size: Int) -> Text {
  var script = "nodes a b; new h at b; link h -> h; new t at a; {link_across("h", "b", "t", "a")}"
  for n in 0..size {
    script.add("new s{n} at a; {link_across("h", "b", "s{n}", "a")}")
    if n > 0 { script.add("link s{n} -> s{n - 1}; ") }
  }

  for n in 0..size { script.add("drop s{n} at a; ") }
  "{script}drop t at a; drop h at b; deliver; delay release from b to a"
}

// t leads through each g to an item s. The index h points to each s too, and has children k.
fn dead_index(size: Int) -> Text {
  var script = "nodes a b; new t at a; new h at b; link t -> t; "
  for n in 0..size {
    script.add("new g{n} at b; new k{n} at b; new s{n} at a; ")
    script.add(link_across("t", "a", "g{n}", "b"))
    script.add(link_across("g{n}", "b", "s{n}", "a"))
    script.add(link_across("h", "b", "s{n}", "a"))
    script.add("link h -> k{n}; link k{n} -> h; drop g{n} at b; drop k{n} at b; drop s{n} at a; ")
  }

  "{script}drop t at a; drop h at b; deliver; delay release from a to b"
}

test "a list waits for the delayed releases of the table that pointed into it" {
  expect printed(dead_list(3)) == """
    freed: 2
      t@a: found dead by the trace of t
      h@b: found dead by the trace of t
    surviving: 3
      s0@a: a awaits a release from b -> s0@a
      s1@a: a awaits a release from b -> s1@a
      s2@a: a awaits a release from b -> s2@a

    """
}

test "an index goes, though its items wait for delayed releases" {
  expect printed(dead_index(2)) == """
    freed: 4
      t@a: found dead by the trace of t
      h@b: found dead by the trace of h
      k0@b: found dead by the trace of h
      k1@b: found dead by the trace of h
    surviving: 4
      g0@b: b awaits a release from a -> g0@b
      s0@a: b awaits a release from a -> g0@b -> s0@a
      g1@b: b awaits a release from a -> g1@b
      s1@a: b awaits a release from a -> g1@b -> s1@a

    """
}

// How many words the last collection's messages and the report take.
fn words_of_collection(script: Str) -> Int {
  output = printed("{script}; report", shows_messages: true)
  (output.cut_text("surviving:").1 else panic("it has a report")).words().count()
}

test "under a delayed release, twice the list or the index takes about twice the messages" {
  (small, large) = each((dead_list(200), dead_list(400)), (dead_index(200), dead_index(400)))
  expect 2 * words_of_collection(large) < 5 * words_of_collection(small)
}

// Each x at b points to itself and to a y at a, which points to the next x. A collection needs a
// round for each x.
fn dead_chain(size: Int) -> Text {
  var script = "nodes a b; "
  for n in 0..size {
    script.add("new x{n} at b; new y{n} at a; link x{n} -> x{n}; ")
    script.add(link_across("x{n}", "b", "y{n}", "a"))
    if n > 0 { script.add(link_across("y{n - 1}", "a", "x{n}", "b")) }
  }

  for n in 0..size { script.add("drop x{n} at b; drop y{n} at a; ") }
  "{script}deliver; delay recheck from a to b; delay answer from a to b"
}

test "a chain of dead cycles goes one cycle at a time, when only local traces can finish" {
  expect printed(dead_chain(3)) == """
    freed: 6
      x0@b: found dead by the trace of x0
      y0@a: no references left
      x1@b: found dead by the trace of x1
      y1@a: no references left
      x2@b: found dead by the trace of x2
      y2@a: no references left
    surviving: 0

    """
}

fn words_held_back(script: Str) -> Int {
  printed(script, shows_messages: true)
    .lines()
    .sum(line => if line.ends_with("(delayed)") { line.words().count() } else { 0 })
}

test "twice the chain of dead cycles leaves the network holding about twice as much" {
  expect 2 * words_held_back(dead_chain(100)) < 5 * words_held_back(dead_chain(50))
}
