// What every kind of connection does with a line.
import server/listener
import ./refusal { Refusal }

pub const max_line_size = 512

// Has `run` carry out a line, and sends the reply. Returns false if the connection has to close.
pub fn answer(edit connection: listener.Connection, run: fn() -> Text fails Refusal) -> Bool {
  reply = run() catch reason { return answer_refusal(edit connection, reason) }
  connection.send("{reply}\n")
  true
}

// Does the same for a line that has already been refused.
pub fn answer_refusal(edit connection: listener.Connection, reason: Refusal) -> Bool {
  refuse(edit connection, reason)

  // The client may be speaking another protocol, so its later lines mustn't run as commands.
  reason is not :unknown_command
}

pub fn refuse(edit connection: listener.Connection, reason: Refusal) {
  connection.send("ERR {reason.name}\n")
}
