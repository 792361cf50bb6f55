// Opening and pairing a session, and what does and doesn't end one.
import tasks
import server/scenarios { close, wait }
import ./workshop {
  begin_session, expect_ok, expect_recorded, field, log_in, open_and_pair, receive, send, show,
  weigh, with_ring_on_scale, with_workshop,
}

with scenarios

test "a scale is busy until its session ends" {
  with_workshop(() => {
    open_and_pair("ring issue gil")
    expect_ok("bob", ["OPEN chain issue guy"])
    expect send("bob", "PAIR left") == "ERR scale_busy"
    expect send("bob", "SCALES") == "OK 2\nscale=left status=busy job=ring\nscale=right status=free"

    expect_ok("ann", ["CANCEL"])
    expect_ok("bob", ["PAIR left"])

    close("bob")
    wait(1s)
    open_and_pair("chain issue guy")
  })
}

test "a session's commands are refused out of order, and from anyone but a clerk" {
  with_workshop(() => {
    for line in ["PAIR left", "TARE", "RECORD 1", "CANCEL"] {
      expect send("ann", line) == "ERR no_session"
    }

    expect send("ann", "OPEN ring return") == "ERR unknown_job"
    expect_ok("ann", ["OPEN ring issue gil"])
    expect send("ann", "OPEN chain issue gil") == "ERR session_open"
    expect send("ann", "PAIR middle") == "ERR scale_offline"
    expect send("bob", "OPEN ring issue guy") == "ERR job_busy"
    for other in ["sue", "left"] {
      expect send(other, "OPEN chain issue gil") == "ERR forbidden"
    }
  })
}

test "of two clerks who ask for the same job or scale at once, one gets it" {
  with_workshop(() => {
    simulate(only: [], () => {
      clerks = ["ann", "bob"]
      opened = tasks.map(clerks, name => send(name, "OPEN ring issue gil"))
      expect opened.sorted() == ["ERR job_busy", "OK"]

      expect_ok(if opened[0] == "OK" { "bob" } else { "ann" }, ["OPEN chain issue gil"])
      expect tasks.map(clerks, name => send(name, "PAIR left")).sorted() == ["ERR scale_busy", "OK"]
    })
  })
}

test "names that differ only in case are different jobs and scales" {
  with_workshop(() => {
    expect weigh("ring issue gil", 1, "12.500").starts_with("OK")
    expect weigh("Ring issue Gil", 2, "3.000")
      == "OK job=Ring status=issued goldsmith=Gil issued=3.000"
    expect field("ring", "issued") == some("12.500")
    expect_ok("ann", ["OPEN ring return"])
    expect send("ann", "PAIR Left") == "ERR scale_offline"
  })
}

test "no command, accepted or refused, ends another terminal's session" {
  with_ring_on_scale(() => {
    for (line, reply) in [
      ("OPEN ring issue gil", "ERR job_busy"),
      ("OPEN ring part p1", "ERR unknown_job"),
      ("OPEN ring return", "ERR unknown_job"),
      ("OPEN ring", "ERR malformed"),
      ("PAIR left", "ERR no_session"),
      ("TARE", "ERR no_session"),
      ("RECORD 12.500", "ERR no_session"),
      ("CANCEL", "ERR no_session"),
      ("JOB ring", "ERR unknown_job"),
      ("SIGNOFF ring", "ERR forbidden"),
      ("OPEN chain issue gil", "OK"),
      ("OPEN ring issue gil", "ERR session_open"),
      ("PAIR left", "ERR scale_busy"),
      ("TARE", "ERR not_paired"),
      ("RECORD 12.500", "ERR not_paired"),
      ("PAIR right", "OK"),
      ("PAIR left", "ERR already_paired"),
      ("CANCEL", "OK"),
      ("CLOSE ring", "ERR unknown_command"),
    ] {
      expect (line, send("bob", line)) == (line, reply)
      expect (line, send("sue", "SCALES").lines()[1]) == (line, "scale=left status=busy job=ring")
    }

    expect_recorded("12.500")
  })
}

type Departure = hangs_up | falls_silent | sends_nonsense | sends_too_much

test "a scale that reconnects has to be paired and tared again, however it left" {
  departure = each(Departure.all)
  with_workshop(() => {
    begin_session("ring issue gil", 1)
    show("1 1 12.500 stable")
    match departure {
      :hangs_up => close("left")
      :falls_silent => wait(31s)
      :sends_nonsense => expect send("left", "HELLO") == "ERR unknown_command"
      :sends_too_much => expect send("left", "a".repeat(600)) == "BYE too_long"
    }

    expect receive("ann") == "EVENT DISCONNECTED left"
    expect send("ann", "RECORD 12.500") == "ERR not_paired"
    if departure is not :hangs_up { close("left") }
    log_in("scale", "left")
    expect send("ann", "RECORD 12.500") == "ERR not_paired"

    expect_ok("ann", ["PAIR left"])
    for line in ["TARED 1", "READING 1 2 12.500 stable"] {
      expect send("left", line) == "ERR stale_tare"
    }

    expect send("ann", "RECORD 12.500") == "ERR not_tared"
  })
}
