// Helpers for a bare connection. Unlike a named one, it doesn't read after each write, so a test
// can get ahead of the server or leave its replies unread.
import net
import tasks
import server/scenarios { close, wait }
import ../main { token }
import ./workshop { open_and_pair, receive, send }

// Signs the left scale in again, on a connection whose writes don't wait for their replies.
pub fn connect_bare_scale() -> net.Conn {
  close("left")
  wait(1s)
  scale = net.connect("127.0.0.1", scenarios.port)
  scale.add("LOGIN scale {token("left")}\n")
  wait(1s)
  scale
}

// Returns all that a bare connection is sent, until there's a pause.
pub fn read_all(connection: net.Conn) -> Text {
  var bytes = List<u8>()
  while tasks.limit_waits(100ms, () => Net.read(connection, edit bytes, 1 << 16)) is :ok(_) {}
  bytes.utf8_lossy().trim_end()
}

// The lines that report one weight under each of these numbers.
pub fn readings(tare: Int, first: Int, last: Int, weight: Str) -> Text {
  var lines = ""
  for number in first..=last { lines.add("READING {tare} {number} {weight}\n") }
  lines
}

// Has Ann open a session on a bare left scale, and tare it.
pub fn begin_bare_session(scale: net.Conn, open: Str, tare: Int) {
  _ = receive("ann")
  open_and_pair("{open}")
  expect send("ann", "TARE") == "OK {tare}"
  scale.add("TARED {tare}\n")
  expect read_all(scale).ends_with("TARE {tare}\nOK")
  expect receive("ann") == "EVENT TARED {tare}"
}

// Has Ann's session show a stable weight from a left scale that never reads its connection.
pub fn weigh_on_deaf_scale() -> net.Conn {
  scale = connect_bare_scale()
  open_and_pair("ring issue gil")
  expect send("ann", "TARE") == "OK 1"
  expect Net.write(scale, "TARED 1\nREADING 1 1 12.500 stable\n") is :sent
  expect receive("ann") == "EVENT TARED 1\nEVENT READING 1 1 12.500 stable"
  scale
}
