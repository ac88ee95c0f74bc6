// remote-gc [--messages] [SCRIPT]
import cli
import io
import system
import ./session

// Runs a script on simulated nodes, and reports what was freed and what keeps the rest alive. With
// no SCRIPT, reads standard input.
data Options {
  script: cli.File?,
  messages: Bool,  // print each message as it's delivered, delayed or lost
}

Options is cli.Cli { script as "SCRIPT", messages as "-m --messages" }

fn read_script(file: cli.File?) -> List<u8> { io.reader_or_stdin(file?.path()).read_all() }

fn main() -> u8 {
  options = cli.read<Options>("remote-gc") catch e { return cli.report(e) }
  source = read_script(options.script) catch e { return io.report(2, "remote-gc: {e}") }
  var stopped: session.Stop? = none
  io.with_stdout(add => { stopped = session.play(source, options.messages, add) }) catch e {
    return io.report(3, "remote-gc: the output is incomplete: {e}")
  }

  stop = stopped else return 0
  io.report(1, "remote-gc: line {stop.line_number}: {system.unquoted_line(stop.message)}")
}
