// Signing in, and what each role may see and do.
import server/scenarios { checkpoint, count_writes_containing, start, wait }
import ../main { token, with_server }
import ./workshop {
  field, hold_ring, last_words, log_everyone_in, log_in, open_and_pair, receive, send,
  with_workshop,
}

with scenarios

test "a client has one try, and 30 seconds, to sign in with a token of its own role" {
  with_server(() => {
    expect last_words("a", "JOB ring-1\nPING\n") == "ERR login_required"
    expect last_words("b", "LOGIN clerk guess\nPING\n") == "ERR bad_token"
    expect last_words("c", "LOGIN owner {token("sue")}\nPING\n") == "ERR malformed"
    expect last_words("d", "LOGIN supervisor {token("ann")}\nPING\n") == "ERR bad_token"
    expect last_words("e", "LOGIN scale {token("ann")}\nPING\n") == "ERR bad_token"
    expect last_words("f", "LOGIN clerk {token("left")}\nPING\n") == "ERR bad_token"

    expect receive("silent") == ""
    wait(30s)
    expect receive("silent") == "BYE idle"
  })
}

test "a token that's withdrawn doesn't work after the restart" {
  with_server(() => {
    start(["SUPERVISORS=sam:{token("sam")}"])
    expect last_words("sue", "LOGIN supervisor {token("sue")}\n") == "ERR bad_token"
    log_in("supervisor", "sam")
  })
}

test "a second connection can't take a scale's place" {
  with_workshop(() => {
    expect last_words("copy", "LOGIN scale {token("left")}\n") == "ERR already_connected"
    open_and_pair("ring issue gil")
  })
}

test "a client can't change its role, and a scale can't read jobs" {
  with_server(() => {
    log_in("supervisor", "sue")
    expect send("sue", "JOB ring-1") == "ERR unknown_job"
    expect send("sue", "LOGIN clerk {token("ann")}") == "ERR forbidden"

    log_in("scale", "left")
    expect send("left", "JOB ring-1") == "ERR forbidden"
    expect send("left", "PING") == "OK"
  })
}

test "every command of another role is refused, in the same words whether or not its job exists" {
  job = each("ring", "missing")
  goldsmith = if job == "ring" { "gil" } else { "nobody" }
  queries: List<Text> = ["JOB {job}", "JOBS held", "LEDGER {job}", "BALANCE {goldsmith}", "SCALES"]
  clerks_only: List<Text> = [
    "OPEN {job} issue gil",
    "OPEN {job} topup t1",
    "OPEN {job} stones s1",
    "OPEN {job} part p1",
    "OPEN {job} return",
    "PAIR left",
    "TARE",
    "RECORD 1",
    "CANCEL",
  ]
  scales_only: List<Text> = ["TARED 2", "READING 2 9 1 stable"]
  supervisors_only: List<Text> = ["SIGNOFF {job}"]
  with_workshop(() => {
    hold_ring()
    for (client, lines) in [
      ("ann", scales_only + supervisors_only),
      ("left", queries + clerks_only + supervisors_only),
      ("sue", clerks_only + scales_only),
    ] {
      for line in lines + ["LOGIN supervisor {token("sam")}"] {
        expect (client, line, send(client, line)) == (client, line, "ERR forbidden")
      }
    }

    for i, line in queries + clerks_only + scales_only + supervisors_only {
      expect last_words("stranger-{i}", "{line}\n") == "ERR login_required"
    }

    expect field("ring", "status") == some("held")
  })
}

test "no token is logged, saved or sent back, even from a line that's refused" {
  with_server(autostart: false, () => {
    since = checkpoint()
    start([])
    log_everyone_in()
    hold_ring()
    expect send("sue", "SIGNOFF ring").starts_with("OK")

    expect last_words("a", "LOGIN clerk {token("sue")}\n") == "ERR bad_token"
    expect last_words("b", "LOGIN {token("sue")}\n") == "ERR malformed"
    expect last_words("c", "{token("sue")}\n") == "ERR unknown_command"
    start(["SUPERVISORS=sue:{token("ann")}"])
    expect since.exit_codes() == [0, 2]

    // The first two show that these searches do find a text.
    expect since.places_reached("SUPERVISORS") == [:log]
    expect count_writes_containing("ring") > 0
    expect since.places_reached(token("")) == []
    expect count_writes_containing(token("")) == 0
    expect not since.output().contains(token(""))
  })
}
