// Helpers for a bare connection. Unlike a named one, it doesn't read after each write, so a test
// can get ahead of the server or leave its replies unread.
import net
import tasks
import server/scenarios { close, wait }
import ../main { token }
import ./workshop { open_and_pair, receive, send, with_workshop }

// Returns all that a bare connection is sent, until there's a pause.
pub fn read_all(connection: net.Conn) -> Text {
  var bytes = List<u8>()
  while tasks.limit_waits(100ms, () => Net.read(connection, edit bytes, 1 << 16)) is :ok(_) {}
  bytes.utf8_lossy().trim_end()
}

// The lines that report one weight under each of these numbers.
pub fn readings(tare: Int, first: Int, last: Int, weight: Str) -> Text {
  var lines = ""
  for number in first..=last { lines.add("READING {tare} {number} {weight}\n") }
  lines
}

// Starts the workshop with Ann's session paired with the left scale, on a bare connection.
pub fn with_bare_scale(open: Str, scenario: fn(net.Conn)) {
  with_workshop(() => {
    close("left")
    wait(1s)
    scale = net.connect("127.0.0.1", scenarios.port)
    scale.add("LOGIN scale {token("left")}\n")
    wait(1s)
    open_and_pair(open)
    scenario(scale)
  })
}

pub fn tare_bare_scale(scale: net.Conn, number: Int) {
  expect send("ann", "TARE") == "OK {number}"
  scale.add("TARED {number}\n")
  expect read_all(scale).ends_with("TARE {number}\nOK")
  expect receive("ann") == "EVENT TARED {number}"
}

// Goes on to a stable 12.500, numbered 1, for the job "ring". The scale leaves its reply unread.
pub fn with_ring_on_bare_scale(scenario: fn(net.Conn)) {
  with_bare_scale("ring issue gil", scale => {
    tare_bare_scale(scale, 1)
    scale.add("READING 1 1 12.500 stable\n")
    expect receive("ann") == "EVENT READING 1 1 12.500 stable"
    scenario(scale)
  })
}
