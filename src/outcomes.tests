// Runs a whole script for a test.
import ./session { Stop }

pub data Outcome { output: Text, stop: Stop? = none }

pub fn run(source: [u8], shows_messages: Bool = false) -> Outcome {
  var printed = List<u8>()
  stop = session.play(source, shows_messages, bytes => printed.extend(bytes))
  Outcome { output: printed.into_text() else panic("the output is UTF-8"), stop }
}
