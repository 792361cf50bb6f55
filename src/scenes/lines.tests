// Lines that are oddly spelled, badly formed, too long or not commands at all.
import server/scenarios
import ../main { with_server }
import ./workshop {
  begin_session, expect_ok, last_words, log_in, open_and_pair, receive, request_tare, send,
  with_workshop,
}

with scenarios

test "a bad argument is refused, and the connection carries on" {
  with_server(() => {
    log_in("clerk", "ann")
    for line in ["JOB", "JOB a b", "JOB a=b", "JOB {"a".repeat(65)}"] {
      expect send("ann", line) == "ERR malformed"
    }

    expect send("ann", "JOB ring-1\r") == "ERR unknown_job"
  })
}

test "a weight may be spelled in several ways, and a line may begin with blanks" {
  with_workshop(() => {
    begin_session("a issue gil", 1)
    spellings = [("-0", "0.000"), (".5", "0.500"), ("+1.5", "1.500"), ("010.0000", "10.000")]
    for i, (sent, shown) in spellings {
      expect_ok("left", ["READING 1 {i + 1} {sent} stable"])
      expect receive("ann") == "EVENT READING 1 {i + 1} {shown} stable"
    }

    expect send("ann", " \tRECORD 10") == "OK job=a status=issued goldsmith=gil issued=10.000"
  })
}

test "a line that isn't a command closes the connection, and the lines after it aren't run" {
  with_server(() => {
    log_in("clerk", "ann")
    expect last_words("ann", "HELLO\nJOB ring-1\n") == "ERR unknown_command"
  })
}

test "a blank line is an unknown command, so it ends the clerk's session" {
  with_workshop(() => {
    open_and_pair("c issue gil")
    request_tare(1)
    expect last_words("ann", "\n") == "ERR unknown_command"
    expect receive("left") == "STOP"
  })
}

test "a line that's too long closes the connection" {
  with_server(() => {
    expect send("ann", "JOB {"a".repeat(600)}") == "BYE too_long"
  })
}

test "a line may have 512 bytes, whichever ending it has" {
  ending = each("\n", "\r\n")
  with_workshop(() => {
    lines = "PING".pad_end(512) + ending + "PING".pad_end(513) + ending
    expect last_words("bob", lines) == "OK\nBYE too_long"
  })
}
