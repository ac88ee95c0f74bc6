// Runs a script on a cluster.
import io
import ./cluster { Action, Cluster, Misuse }
import ./ids { ObjectId }
import ./lookup_guard { TooLate }
import ./names { Names }
import ./node { Refusal }
import ./report
import ./script { Command, Mistake }
import ./survivors { Survivors }

// A script stops at its first mistake.
pub data Stop { line_number: Int, message: Text }

pub type Print = fn([u8]) fails io.Error

type Session {
  cluster: Cluster,
  names: Names = Names.new(),
  // Working these out takes as long as a report, so `why` lines that follow each other share them.
  survivors: Survivors? = none,
}

// Every script ends with a collection and a report. It prints as it goes, since the output can be
// far larger than the script.
pub fn play(source: [u8], shows_messages: Bool, print: Print) -> Stop? {
  var session = Session { cluster: Cluster.new(is_verbose: shows_messages) }
  var line_number = 0
  script.for_each_line(source, line => {
    line_number += 1
    session.run_line(line, print)
  }) catch Mistake(mistake) {
    return Stop { line_number, message: mistake.message }
  }

  session.collect(print)
  session.print_report(print)
  none
}

fn Session.run_line(edit self, line: [u8], print: Print) {
  command = script.parse(line, @names) else return
  @obey(command, print) catch Misuse(misuse) {
    message = match misuse {
      :down(node) => "{@names.node(node)} is down"
      :running(node) => "{@names.node(node)} is running"
      :lost(object) => "{@names.object(object)} was lost"
    }

    fail Mistake { message }
  }

  @print_progress(print)
}

fn Session.obey(edit self, command: Command, print: Print) {
  if command is not :explain(_) { @survivors = none }  // It may change the cluster.
  match command {
    :add_nodes(names) => for name in names { @names.add_node(name, @cluster.add_node()) }
    :create(name, at) => @names.add_object(name, @cluster.create(at))
    :act(action) => @act(action)
    :fault(fault) => @cluster.apply(fault)
    :crash(node) => @cluster.crash(node)
    :bury(node) => @cluster.bury(node)
    :restart(node) => @names.add_node(copy @names.node(node), @cluster.restart(node))
    :deliver(none) => @cluster.deliver_all()
    :deliver(some(count)) => for _ in 0..count {
      if not @cluster.step() { break }
    }
    :look_up(object) => @look_up(object)
    :begin_trace(suspect) => @begin_trace(suspect)
    :time_out => @cluster.time_out()
    :collect => @collect(print)
    :report => @print_report(print)
    :explain(object) => print(@explain(object))
  }
}

fn Session.act(edit self, action: Action) {
  @cluster.act(action) catch Refusal(refusal) {
    message = match refusal {
      :not_held(node, object) => {
        hint = if @cluster.is_in_transit(object, node) { ", which is still in transit" } else { "" }
        "the program at {@names.node(node)} doesn't hold {@names.object(object)}{hint}"
      }
      :no_field(from, to) => "{@names.object(from)} has no link to {@names.object(to)}"
    }

    fail Mistake { message }
  }
}

fn Session.look_up(edit self, object: ObjectId) {
  @check_not_freed(object)
  @cluster.look_up(object) catch TooLate(reason) {
    name = @names.object(object)
    message = match reason {
      :named => "{name} is being freed by a trace"
      :confirmed => "{name} may be freed by a trace that {@names.node(object.owner)} has confirmed"
    }

    fail Mistake { message }
  }
}

fn Session.begin_trace(edit self, suspect: ObjectId) {
  @check_not_freed(suspect)
  @cluster.begin_trace(suspect)
}

fn Session.check_not_freed(self, object: ObjectId) {
  if @cluster.freed.has(object) {
    fail Mistake { message: "{@names.object(object)} has been freed" }
  }
}

fn Session.explain(edit self, object: ObjectId) -> Text {
  if @cluster.freed.get(object) is some(cause) { return report.freed_line(object, cause, @names) }
  survivors = @survivors.take() else Survivors.of(@cluster)
  line = report.chain_line(@cluster, survivors, object, @names)
  @survivors = survivors
  line
}

fn Session.collect(edit self, print: Print) {
  var has_more = true
  while has_more {
    has_more = @cluster.collect_some()
    @print_progress(print)
  }
}

fn Session.print_progress(edit self, print: Print) {
  for news in @cluster.take_news() { print(report.news_line(news, @names)) }
}

fn Session.print_report(self, print: Print) {
  print(report.summary(@cluster, Survivors.of(@cluster), @names))
}
