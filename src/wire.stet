// What every kind of connection does with a line.
import server/listener
import ./protocol { Request }
import ./refusal { Refusal }

pub const max_line_size = 512

// Parses a line, has `run` carry it out, and sends the reply. Returns false if the connection has
// to close.
pub fn answer(
  edit connection: listener.Connection,
  line: [u8],
  run: fn(Request) -> Text fails Refusal,
) -> Bool {
  reply = run(protocol.parse(line)) catch reason {
    refuse(edit connection, reason)

    // The client may be speaking another protocol, so its later lines mustn't run as commands.
    return reason is not :unknown_command
  }

  connection.send("{reply}\n")
  true
}

pub fn refuse(edit connection: listener.Connection, reason: Refusal) {
  connection.send("ERR {reason.name}\n")
}
