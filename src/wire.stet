// What every kind of connection does with a line.
import server/listener
import ./refusal { Refusal }

pub const max_line_size = 512

// Has `run` carry out a line, and sends the reply. Returns false if the connection has to close.
pub fn answer(edit connection: listener.Connection, run: fn() -> Text fails Refusal) -> Bool {
  reply = run() catch reason {
    refuse(edit connection, reason)

    // The client may be speaking another protocol, so its later lines mustn't run as commands.
    return reason is not :unknown_command
  }

  connection.send("{reply}\n")
  true
}

pub fn refuse(edit connection: listener.Connection, reason: Refusal) {
  connection.send("ERR {reason.name}\n")
}
