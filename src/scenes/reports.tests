// What JOB, LEDGER and BALANCE say about the weights that were recorded.
import time
import server/scenarios { checkpoint, day, move_clock }
import ./workshop {
  begin_session, expect_ok, expect_stamp, field, ledger, log_in, restart_workshop, send, show,
  weigh, weigh_all, with_workshop,
}

with scenarios

test "a job keeps its goldsmith, and who weighed and signed it, when, and from which reading" {
  (issuer, receiver, goldsmith) = each(("ann", "bob", "guy"), ("bob", "ann", "Zoe_9"))
  with_workshop(() => {
    begin_session("ring issue {goldsmith}", 1, issuer, "right")
    show("1 17 12.500 stable", issuer, "right")
    issued_at = expect_stamp(issuer, "RECORD 12.500", "ring", "issue_at")

    move_clock(day * 3)
    begin_session("ring return", 2, receiver, "left")
    show("2 40 11.000 stable", receiver, "left")
    returned_at = expect_stamp(receiver, "RECORD 11.000", "ring", "return_at")

    move_clock(day)
    log_in("supervisor", "sam")
    signed_at = expect_stamp("sam", "SIGNOFF ring", "ring", "signed_at")

    whole_job = [
      "OK job=ring status=closed goldsmith={goldsmith} issued=12.500 returned=11.000 loss=1.500",
      "tolerance=0.050 signed_by=sam",
      "issue_scale=right issue_tare=1 issue_reading=17 issue_clerk={issuer} issue_at={issued_at}",
      "return_scale=left return_tare=2 return_reading=40 return_clerk={receiver}",
      "return_at={returned_at} signed_at={signed_at}",
    ].join(" ")
    expect send("sue", "JOB ring") == whole_job

    restart_workshop()
    expect send("sue", "JOB ring") == whole_job
  })
}

// A job with one slip of each kind, which closes with a loss of 0.050.
const whole_ring: [(Str, Str)] = [
  ("ring issue gil", "12.500"),
  ("ring topup t1", "2.500"),
  ("ring stones s1", "0.600"),
  ("ring part p1", "3.000"),
  ("ring return", "12.550"),
]

test "a ledger lists every weighing of its job" {
  with_workshop(() => {
    weigh_all(1, whole_ring)
    expect send("sue", "LEDGER nope") == "ERR unknown_job"
    expect send("left", "LEDGER ring") == "ERR forbidden"
    expect send("sue", "LEDGER ring") == send("ann", "LEDGER ring")
    expect ledger("ring") == [
      "kind=issue grams=12.500 scale=left tare=1 reading=1 clerk=ann",
      "kind=topup slip=t1 grams=2.500 scale=left tare=2 reading=1 clerk=ann",
      "kind=stones slip=s1 grams=0.600 scale=left tare=3 reading=1 clerk=ann",
      "kind=part slip=p1 grams=3.000 scale=left tare=4 reading=1 clerk=ann",
      "kind=return grams=12.550 scale=left tare=5 reading=1 clerk=ann",
    ]
  })
}

test "each slip has its own clerk, scale and time, and keeps its place if the clock goes back" {
  with_workshop(() => {
    expect weigh("ring issue gil", 1, "12.500").starts_with("OK")
    move_clock(day * -1)
    begin_session("ring part p1", 2, "bob", "right")
    show("2 17 3.000 stable", "bob", "right")
    sent = checkpoint().at
    expect send("bob", "RECORD 3.000").starts_with("OK")
    answered = checkpoint().at

    reply = send("sue", "LEDGER ring")
    rows = reply.lines()
    expect rows[1].ends_with(" at={field("ring", "issue_at") else "?"}")
    (part, at) = rows[2].cut_text(" at=")
    expect part == "kind=part slip=p1 grams=3.000 scale=right tare=2 reading=17 clerk=bob"
    expect time.parse(at else "") is some(stamp) and sent <= stamp.ms() <= answered

    restart_workshop()
    expect send("sue", "LEDGER ring") == reply
  })
}

test "a balance adds up one goldsmith's jobs by their status, and follows a sign-off" {
  with_workshop(() => {
    weigh_all(1, whole_ring)
    weigh_all(6, [
      ("chain issue gil", "20.000"),
      ("chain part p1", "9.960"),
      ("chain return", "9.960"),
      ("cuff issue guy", "10.000"),
      ("cuff part a", "10.000"),
      ("cuff topup b", "1.000"),
      ("cuff return", "1.051"),
      ("pin issue gil", "5.000"),
      ("pin topup t1", "1.000"),
    ])
    restart_workshop()

    expect send("ann", "BALANCE gil")
      == "OK goldsmith=gil jobs_out=1 out=6.000 jobs_held=1 held_loss=0.080 jobs_closed=1 closed_loss=0.050"
    expect send("sue", "SIGNOFF chain").starts_with("OK")
    expect send("sue", "BALANCE gil")
      == "OK goldsmith=gil jobs_out=1 out=6.000 jobs_held=0 held_loss=0.000 jobs_closed=2 closed_loss=0.130"
    expect send("sue", "BALANCE guy")
      == "OK goldsmith=guy jobs_out=0 out=0.000 jobs_held=1 held_loss=-0.051 jobs_closed=0 closed_loss=0.000"

    expect_ok("ann", ["OPEN bangle issue Gil"])
    for name in ["Gil", "gi", "gill"] {
      expect send("sue", "BALANCE {name}") == "ERR unknown_goldsmith"
    }

    expect send("left", "BALANCE gil") == "ERR forbidden"
  })
}

test "a held loss and a held gain cancel out in a balance" {
  with_workshop(() => {
    weigh_all(1, [("a issue gil", "10.000"), ("a return", "5.000")])
    weigh_all(3, [("b issue gil", "10.000"), ("b return", "15.000")])
    expect send("ann", "BALANCE gil")
      == "OK goldsmith=gil jobs_out=0 out=0.000 jobs_held=2 held_loss=0.000 jobs_closed=0 closed_loss=0.000"
  })
}
