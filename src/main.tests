// These tests run the real main on a simulated network, disk and clock.
import server/scenarios { checkpoint, send_sigterm, write_bytes }

with scenarios

fn with_server(scenario: fn()) {
  scenarios.run(main, settings: ["--listen", "127.0.0.1:8090"], scenario)
}

// Sends a line on the named connection, which stays open, and returns all that then arrives.
fn send(connection: Str, line: Str) -> Text {
  write_bytes(connection, "{line}\n", 5s).bytes().utf8_lossy().trim_end()
}

fn receive(connection: Str) -> Text {
  write_bytes(connection, "", 1s).bytes().utf8_lossy().trim_end()
}

// ## Connections

test "a bad argument is refused, and the connection carries on" {
  with_server(() => {
    for line in ["JOB", "JOB a b", "JOB a=b", "JOB {"a".repeat(65)}"] {
      expect send("ann", line) == "ERR malformed"
    }

    expect send("ann", "JOB ring-1\r") == "ERR unknown_job"
  })
}

test "a line that isn't a command closes the connection, and the lines after it aren't run" {
  with_server(() => {
    reply = write_bytes("ann", "HELLO\nJOB ring-1\n", 1s)
    expect reply.bytes() == "ERR unknown_command\n"
    expect reply.is_closed()
  })
}

test "a line that's too long closes the connection" {
  with_server(() => {
    expect send("ann", "JOB {"a".repeat(600)}") == "BYE too_long"
  })
}

test "a shutdown doesn't wait for an idle client" {
  with_server(() => {
    expect send("ann", "JOB ring-1") == "ERR unknown_job"
    since = checkpoint()
    send_sigterm()
    expect since.exit_codes() == [0]
    expect checkpoint().at - since.at < 1000
    expect receive("ann") == "BYE shutdown"
  })
}
