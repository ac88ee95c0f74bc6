// Splits a script into lines, and reads each as a command.
import ./cluster { Action }
import ./ids { NodeId, ObjectId }
import ./messages { Kind }
import ./names { Names }
import ./network { Fault, Route }

pub type Command =
  | add_nodes(names: List<Text>)
  | create(name: Text, at: NodeId)
  | act(Action)
  | look_up(ObjectId)
  | fault(Fault)
  | crash(NodeId)
  | bury(NodeId)
  | restart(NodeId)
  | deliver(count: Int?)
  | begin_trace(ObjectId)
  | time_out
  | collect
  | report
  | explain(ObjectId)

// What's wrong with a line, in words for the script's author.
pub data Mistake { message: Text }

table Verb  | form: Str {
  nodes     | "nodes NODE..."
  new       | "new OBJECT at NODE"
  send      | "send OBJECT from NODE to NODE"
  drop      | "drop OBJECT at NODE"
  link      | "link OBJECT -> OBJECT"
  unlink    | "unlink OBJECT -> OBJECT"
  load      | "load OBJECT -> OBJECT"
  lookup    | "lookup OBJECT"
  silence   | "silence NODE"
  wake      | "wake NODE"
  delay     | "delay KIND from NODE to NODE"
  resume    | "resume KIND from NODE to NODE"
  lose      | "lose KIND from NODE to NODE"
  duplicate | "duplicate KIND from NODE to NODE"
  crash     | "crash NODE"
  bury      | "bury NODE"
  restart   | "restart NODE"
  deliver   | "deliver [COUNT]"
  trace     | "trace OBJECT"
  timeout   | "timeout"
  collect   | "collect"
  report    | "report"
  why       | "why OBJECT"
}

// A line ends with LF, CR LF or CR. A byte order mark at the start is skipped.
pub fn for_each_line<E>(source: [u8], handle: fn([u8]) fails E) {
  for part in (source.strip_prefix("\u{feff}") else source).split('\n') {
    for line in (part.strip_suffix("\r") else part).split('\r') { handle(line) }
  }
}

// Returns none for a line that's blank or just a comment.
pub fn parse(line: [u8], names: Names) -> Command? {
  text = line.cut('#').0.utf8() else fail Mistake { message: "the line isn't UTF-8" }
  words = text.words().list()
  first = try words.first()
  verb = Verb.from_name(first) else fail Mistake { message: "unknown command '{first}'" }
  operands = words[1..]
  command = match verb {
    :nodes if not operands.is_empty() => Command.add_nodes(new_node_names(operands, names))
    :new if operands is [name, "at", node] =>
      :create(new_name(name, names.objects.has(name)), node_named(node, names))
    :send if operands is [object, "from", from, "to", to] => {
      (sender, receiver) = two_nodes(from, to, names)
      :act(:send(object_named(object, names), sender, receiver))
    }
    :drop if operands is [object, "at", node] =>
      :act(:drop(object_named(object, names), node_named(node, names)))
    :link if operands is [from, "->", to] =>
      :act(:link(object_named(from, names), object_named(to, names)))
    :unlink if operands is [from, "->", to] =>
      :act(:unlink(object_named(from, names), object_named(to, names)))
    :load if operands is [from, "->", to] =>
      :act(:load(object_named(from, names), object_named(to, names)))
    :lookup if operands is [object] => :look_up(object_named(object, names))
    :silence if operands is [node] => :fault(:silence(node_named(node, names).machine()))
    :wake if operands is [node] => :fault(:wake(node_named(node, names).machine()))
    :delay => :fault(:delay(route(verb, operands, names)))
    :resume => :fault(:resume(route(verb, operands, names)))
    :lose => :fault(:lose(route(verb, operands, names)))
    :duplicate => :fault(:duplicate(route(verb, operands, names)))
    :crash if operands is [node] => :crash(node_named(node, names))
    :bury if operands is [node] => :bury(node_named(node, names))
    :restart if operands is [node] => :restart(node_named(node, names))
    :deliver if operands.is_empty() => :deliver(none)
    :deliver if operands is [word] and word.to_int() is some(count) and count >= 0 =>
      :deliver(count)
    :trace if operands is [object] => :begin_trace(object_named(object, names))
    :timeout if operands.is_empty() => :time_out
    :collect if operands.is_empty() => :collect
    :report if operands.is_empty() => :report
    :why if operands is [object] => :explain(object_named(object, names))
    else => fail wrong_form(verb)
  }

  command
}

fn wrong_form(verb: Verb) -> Mistake { Mistake { message: "expected '{verb.form}'" } }

fn route(verb: Verb, operands: [Str], names: Names) -> Route {
  [word, "from", sender, "to", receiver] = operands else fail wrong_form(verb)
  kind = Kind.from_name(word) else {
    known = Kind.all.map(each => each.name).join(", ")
    fail Mistake { message: "unknown kind of message '{word}' (the kinds are {known})" }
  }

  (from, to) = two_nodes(sender, receiver, names)
  Route { kind, from: from.machine(), to: to.machine() }
}

fn two_nodes(from: Str, to: Str, names: Names) -> (NodeId, NodeId) {
  pair = (node_named(from, names), node_named(to, names))
  if from == to { fail Mistake { message: "{from} can't send to itself" } }
  pair
}

fn node_named(name: Str, names: Names) -> NodeId {
  names.nodes.get(name) else fail Mistake { message: "unknown node '{name}'" }
}

fn object_named(name: Str, names: Names) -> ObjectId {
  names.objects.get(name) else fail Mistake { message: "unknown object '{name}'" }
}

fn new_node_names(words: [Str], names: Names) -> List<Text> {
  var added = Set<Text>()
  for word in words {
    added.add(new_name(word, names.nodes.has(word) or added.has(word)))
  }

  added.into_list()
}

fn new_name(word: Str, is_taken: Bool) -> Text {
  if is_taken { fail Mistake { message: "the name '{word}' is taken" } }
  for char in word.chars {
    if char.is_unsafe_to_print() {
      fail Mistake { message: "a name can't hold a control character" }
    }
  }

  word
}
