const a = NodeId(0)
const b = NodeId(1)
const x = ObjectId { owner: a, serial: 1 }

fn parsed(line: [u8]) -> Command? {
  var names = Names.new()
  names.add_node("a", a)
  names.add_node("b", b)
  names.add_object("x", x)
  parse(line, names)
}

fn mistake_in(line: [u8]) -> Text {
  _ = parsed(line) catch mistake { return mistake.message }
  "none"
}

test "commands are read with their names looked up" {
  expect parsed("  # nothing") is none
  expect parsed("nodes c d") == :add_nodes(["c", "d"])
  expect parsed("new y at b") == :create("y", b)
  expect parsed("send\tx  from b to a  # back") == :act(:send(x, b, a))
  expect parsed("link x -> x") == :act(:link(x, x))
  expect parsed("lookup x") == :look_up(x)
  expect parsed("lose receipt from b to a")
    == :fault(:lose(Route { kind: :receipt, from: b.machine(), to: a.machine() }))
  expect parsed("deliver 2") == :deliver(2)
}

test mistake_in {
  "free x"                       => "unknown command 'free'"
  "new y"                        => "expected 'new OBJECT at NODE'"
  "nodes"                        => "expected 'nodes NODE...'"
  "wake a b"                     => "expected 'wake NODE'"
  "lookup"                       => "expected 'lookup OBJECT'"
  "lookup y"                     => "unknown object 'y'"
  "delay release a b"            => "expected 'delay KIND from NODE to NODE'"
  "deliver -1"                   => "expected 'deliver [COUNT]'"
  "deliver 99999999999999999999" => "expected 'deliver [COUNT]'"
  "nodes c c"                    => "the name 'c' is taken"
  "nodes a"                      => "the name 'a' is taken"
  "new x at b"                   => "the name 'x' is taken"
  "new y at c"                   => "unknown node 'c'"
  "drop y at a"                  => "unknown object 'y'"
  "send x from a to a"           => "a can't send to itself"
  "nodes \u{1b}[2J"              => "a name can't hold a control character"
  [u8(255)]                      => "the line isn't UTF-8"
}

test "an unknown kind of message lists the known ones" {
  expect mistake_in("lose letter from a to b")
    .contains("'letter' (the kinds are reference, receipt,")
}
