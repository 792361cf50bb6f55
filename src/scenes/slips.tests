// Top-ups, stones and parts, which are weighed between a job's issue and its return.
import tasks
import server/scenarios
import ./workshop {
  begin_session, expect_ok, field, ledger, receive, reconnect, restart_workshop, send, show, weigh,
  weigh_all, with_workshop,
}

with scenarios

test "a job's line adds up its slips, and JOB still describes its issue and its return" {
  with_workshop(() => {
    out = "OK job=ring status=issued goldsmith=gil"
    expect weigh("ring issue gil", 1, "12.500") == "{out} issued=12.500"
    expect weigh("ring topup t1", 2, "2.500") == "{out} issued=15.000 out=15.000"
    expect weigh("ring stones s1", 3, "0.600") == "{out} issued=15.000 stones=0.600 out=15.600"
    expect weigh("ring part p1", 4, "3.000")
      == "{out} issued=15.000 stones=0.600 returned=3.000 out=12.600"
    expect weigh("ring return", 5, "12.550")
      == "OK job=ring status=closed goldsmith=gil issued=15.000 stones=0.600 returned=15.550 loss=0.050 tolerance=0.050"

    expect (field("ring", "issue_tare"), field("ring", "return_tare")) == (some("1"), some("5"))
    expect field("ring", "returned") == some("15.550")
    expect send("ann", "OPEN ring topup t1") == "ERR already_returned"
  })
}

test "a loss that's spread over two trays is held, and the job then takes no more slips" {
  with_workshop(() => {
    weigh_all(1, [("chain issue gil", "20.000"), ("chain part p1", "9.960")])
    expect weigh("chain return", 3, "9.960")
      == "OK job=chain status=held goldsmith=gil issued=20.000 returned=19.920 loss=0.080 tolerance=0.050"

    expect send("ann", "OPEN chain part p2") == "ERR already_returned"
    expect send("ann", "OPEN nope stones s1") == "ERR unknown_job"
    expect send("ann", "OPEN chain topup") == "ERR malformed"
  })
}

test "a part that's empty or too heavy is refused, and a job with nothing out stays issued" {
  with_workshop(() => {
    expect weigh("cuff issue guy", 1, "10.000").starts_with("OK")
    begin_session("cuff part a", 2)
    for i, (grams, reply) in [
      ("10.001", "ERR more_than_out"),
      ("0.000", "ERR empty_tray"),
      ("10.000", "OK job=cuff status=issued goldsmith=guy issued=10.000 returned=10.000 out=0.000"),
    ] {
      show("2 {i + 1} {grams} stable")
      expect send("ann", "RECORD {grams}") == reply
    }

    expect receive("left") == "STOP"
    expect send("sue", "SIGNOFF cuff") == "ERR not_held"
    expect weigh("cuff topup b", 3, "1.000").starts_with("OK")
    expect weigh("cuff return", 4, "1.051")
      == "OK job=cuff status=held goldsmith=guy issued=11.000 returned=11.051 loss=-0.051 tolerance=0.050"
    expect send("sue", "BALANCE guy").contains(" out=0.000 jobs_held=1 held_loss=-0.051 ")
  })
}

test "a slip is used up once it's recorded, for every kind, even after a power cut" {
  with_workshop(() => {
    expect weigh("pin issue gil", 1, "5.000").starts_with("OK")
    expect_ok("ann", ["OPEN pin topup t1"])
    expect send("bob", "OPEN pin return") == "ERR job_busy"
    expect_ok("ann", ["CANCEL"])
    expect weigh("pin topup t1", 2, "1.000").starts_with("OK")

    restart_workshop()
    for kind in ["topup", "stones", "part"] {
      expect send("ann", "OPEN pin {kind} t1") == "ERR slip_used"
    }

    expect send("ann", "JOBS issued")
      == "OK 1\njob=pin status=issued goldsmith=gil issued=6.000 out=6.000"

    expect_ok("ann", ["OPEN pin part T1"])
    expect send("ann", "OPEN pin topup t1") == "ERR session_open"
    expect send("bob", "OPEN pin topup t1") == "ERR slip_used"
    expect send("bob", "OPEN pin topup t2") == "ERR job_busy"
  })
}

test "a job takes 100 slips and then its return, and its totals can pass a tonne" {
  with_workshop(() => {
    expect weigh("bar issue gus", 1, "1000000.000").starts_with("OK")
    for n in 1..=100 {
      expect weigh("bar topup t{n}", n + 1, "1000000.000").starts_with("OK")
    }

    reconnect("clerk", "bob")
    expect_ok("bob", ["OPEN bar return"])
    expect send("ann", "OPEN bar part p1") == "ERR job_full"
    expect send("ann", "OPEN bar topup t7") == "ERR slip_used"
    expect_ok("bob", ["CANCEL"])
    expect weigh("bar return", 102, "0.000")
      == "OK job=bar status=held goldsmith=gus issued=101000000.000 returned=0.000 loss=101000000.000 tolerance=0.050"

    rows = ledger("bar")
    expect rows.size == 102
    for n in 1..=100 {
      expect rows[n].starts_with("kind=topup slip=t{n} grams=1000000.000 ")
    }
  })
}

test "two benches that use one slip's name at once, for one goldsmith, each count once" {
  with_workshop(() => {
    expect weigh("ring issue gil", 1, "10.000").starts_with("OK")
    expect weigh("chain issue gil", 2, "20.000").starts_with("OK")
    begin_session("ring topup a", 3)
    show("3 1 1.000 stable")
    begin_session("chain part a", 4, "bob", "right")
    show("4 1 4.000 stable", "bob", "right")

    lines = [("ann", "RECORD 1.000"), ("bob", "RECORD 4.000"), ("sue", "BALANCE gil")]
    replies = simulate(only: [], () => tasks.map(lines, ((client, line)) => send(client, line)))
    expect replies[0].ends_with(" issued=11.000 out=11.000")
    expect replies[1].ends_with(" issued=20.000 returned=4.000 out=16.000")
    expect [30, 31, 26, 27].any(out => replies[2].contains(" jobs_out=2 out={out}.000 "))
    expect send("sue", "BALANCE gil").contains(" jobs_out=2 out=27.000 ")
  })
}
