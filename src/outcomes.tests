// Runs a whole script for a test, which may write "; " in place of a line end.
import ./session { Stop }

pub data Outcome { output: Text, stop: Stop? = none }

pub fn run(script: Str, shows_messages: Bool = false) -> Outcome {
  var output = List<u8>()
  stop = session.play(script.replace("; ", "\n"), shows_messages, bytes => output.extend(bytes))
  Outcome { output: output.into_text() else panic("the output is UTF-8"), stop }
}

// The script must be free of mistakes.
pub fn printed(script: Str, shows_messages: Bool = false) -> Text {
  outcome = run(script, shows_messages)
  expect outcome.stop is none
  outcome.output
}

pub fn mistake_in(script: Str) -> Text { run(script).stop?.message else "none" }
