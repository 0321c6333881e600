// What the tests in scenes/ share. They run the real main on a simulated network and clock, so a
// wait takes no time and a race can be repeated.
import server/scenarios { write_bytes }
import ./wire { TestCall }

pub fn with_server(scenario: fn()) {
  scenarios.run(main, settings: ["--listen", "127.0.0.1:8090"], scenario)
}

// Sends text on the named connection, which stays open, and returns the lines that come back.
pub fn send_text(connection: Str, text: Str) -> List<Text> {
  write_bytes(connection, text, 1s).bytes().utf8_lossy().lines().map(line => copy line)
}

pub fn send(connection: Str, calls: [TestCall]) -> List<Text> {
  send_text(connection, calls.map(call => call.line()).join(""))
}

// Sends a call that has exactly one reply.
pub fn ask(connection: Str, call: TestCall) -> Text {
  [reply] = send(connection, [call]) else panic("expected one reply")
  reply
}
