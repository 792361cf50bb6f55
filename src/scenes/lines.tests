// Lines that are badly formed, too long or not commands at all.
import server/scenarios
import ../main { with_server }
import ./workshop { last_words, log_in, send }

with scenarios

test "a bad argument is refused, and the connection carries on" {
  with_server(() => {
    log_in("clerk", "ann")
    for line in ["JOB", "JOB a b", "JOB a=b", "JOB {"a".repeat(65)}"] {
      expect send("ann", line) == "ERR malformed"
    }

    expect send("ann", "JOB ring-1\r") == "ERR unknown_job"
  })
}

test "a line that isn't a command closes the connection, and the lines after it aren't run" {
  with_server(() => {
    log_in("clerk", "ann")
    expect last_words("ann", "HELLO\nJOB ring-1\n") == "ERR unknown_command"
  })
}

test "a line that's too long closes the connection" {
  with_server(() => {
    expect send("ann", "JOB {"a".repeat(600)}") == "BYE too_long"
  })
}
