// Signs a new connection in, and then serves it as a clerk's, a scale's or a supervisor's.
import net
import tasks
import server/listener
import ./clerk
import ./identity { Client, Roster }
import ./protocol
import ./refusal { Refusal }
import ./scale
import ./supervisor
import ./values { Weight }
import ./wire

pub const options: listener.Options = listener.Options {
  idle_timeout: 30s,  // This is the time to sign in. Each kind of client then has its own.
  request_read_timeout: 30s,
  shutdown_timeout: 4s,
  files_per_connection: 0,
  limits: tasks.Limits { cpu: :per_slice(10s), memory: 4 << 20 },
}

pub fn handle_connection(edit connection: listener.Connection, roster: Roster, tolerance: Weight) {
  connection.mark_idle()  // A shutdown doesn't wait for a connection that is between requests.
  line = connection.read_line(wire.max_line_size)
  client = sign_in(connection.socket, line, roster) catch reason {
    return wire.refuse(edit connection, reason)
  }

  match client {
    :clerk(who) => clerk.serve(edit connection, who, tolerance)
    :scale(who) => scale.serve(edit connection, who)
    :supervisor(who) => supervisor.serve(edit connection, who)
  }
}

fn sign_in(socket: net.Conn, line: [u8], roster: Roster) -> Client {
  :login(role, token) = protocol.parse(line) else fail Refusal.login_required
  roster.sign_in(socket, role, token)
}

// The listener calls this whenever a connection ends, unless handle_connection returned normally.
pub fn send_goodbye(socket: net.Conn, reason: listener.EndReason) {
  match reason {
    :full => _ = Net.write(socket, "BYE full\n")
    :draining => _ = Net.write(socket, "BYE shutdown\n")
    :idle => _ = Net.write(socket, "BYE idle\n")
    :too_long => _ = Net.write(socket, "BYE too_long\n")
    :stopped(_) | :closed | :aborted => {}
  }
}
