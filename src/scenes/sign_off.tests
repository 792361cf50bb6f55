// Which jobs are held, and how a supervisor closes them.
import tasks
import server/scenarios { start }
import ../main { token, with_server }
import ./workshop {
  field, hold_ring, last_words, log_in, restart_workshop, send, weigh, weigh_all, with_workshop,
}

with scenarios

// ## The tolerance

// Issues 12.500 g for a job and takes it back, which uses two tares. Returns the second reply.
fn issue_and_return(job: Str, first_tare: Int, returned: Str) -> Text {
  expect weigh("{job} issue gil", first_tare, "12.500").starts_with("OK")
  weigh("{job} return", first_tare + 1, returned)
}

test "a job is held from a milligram over the configured tolerance, whatever that is" {
  (tolerance, just_within, just_over) = each(
    ("0.000", "12.500", "12.499"),
    ("0.001", "12.499", "12.498"),
    ("0.300", "12.200", "12.199"),
    ("12.499", "0.001", "0.000"),
  )
  with_workshop(() => {
    restart_workshop(tolerance)
    expect issue_and_return("ring", 1, just_within).starts_with("OK job=ring status=closed ")
    expect issue_and_return("chain", 3, just_over).starts_with("OK job=chain status=held ")
    for job in ["ring", "chain"] { expect field(job, "tolerance") == some(tolerance) }
  })
}

test "a job is judged by the tolerance in force at its return, and by no earlier or later one" {
  (before, status_before, after, status_after) =
    each(("0.010", "held", "0.200", "closed"), ("0.200", "closed", "0.010", "held"))
  with_workshop(() => {
    restart_workshop(before)
    expect issue_and_return("ring", 1, "12.400").starts_with("OK job=ring status={status_before} ")
    expect weigh("chain issue gil", 3, "12.500").starts_with("OK")

    restart_workshop(after)
    expect weigh("chain return", 4, "12.400").starts_with("OK job=chain status={status_after} ")

    weights = "goldsmith=gil issued=12.500 returned=12.400 loss=0.100"
    expect send("sue", "JOBS {status_before}")
      == "OK 1\njob=ring status={status_before} {weights} tolerance={before}"
    expect send("sue", "JOBS {status_after}")
      == "OK 1\njob=chain status={status_after} {weights} tolerance={after}"
  })
}

test "a gain over the tolerance is held until it's signed off, even if the tolerance is widened" {
  b = "goldsmith=gil issued=12.500 returned=12.551 loss=-0.051 tolerance=0.050"
  c = "goldsmith=gil issued=12.500 returned=500.000 loss=-487.500 tolerance=0.050"
  with_workshop(() => {
    expect issue_and_return("a", 1, "12.550")
      == "OK job=a status=closed goldsmith=gil issued=12.500 returned=12.550 loss=-0.050 tolerance=0.050"
    expect issue_and_return("b", 3, "12.551") == "OK job=b status=held {b}"
    expect issue_and_return("c", 5, "500.000") == "OK job=c status=held {c}"

    restart_workshop("1.000")
    expect send("sue", "JOBS held") == "OK 2\njob=b status=held {b}\njob=c status=held {c}"
    expect send("sue", "SIGNOFF b") == "OK job=b status=closed {b} signed_by=sue"
  })
}

// ## Signing off

test "an excess loss keeps the job open until a supervisor signs it off" {
  with_workshop(() => {
    expect send("sue", "SIGNOFF ring") == "ERR unknown_job"
    hold_ring()
    for other in ["ann", "left"] { expect send(other, "SIGNOFF ring") == "ERR forbidden" }
    expect last_words("stranger", "SIGNOFF ring\n") == "ERR login_required"
    expect send("ann", "OPEN ring return") == "ERR already_returned"
    expect send("ann", "OPEN ring issue gil") == "ERR already_issued"
    expect field("ring", "status") == some("held")

    expect send("sue", "SIGNOFF ring")
      == "OK job=ring status=closed goldsmith=gil issued=12.500 returned=12.449 loss=0.051 tolerance=0.050 signed_by=sue"
    expect send("sue", "SIGNOFF ring") == "ERR not_held"
  })
}

test "a clerk who is also a supervisor can sign off a job that she weighed" {
  with_server(autostart: false, () => {
    start(["SUPERVISORS=ann:{token("ann-as-supervisor")}"])
    log_in("clerk", "ann")
    log_in("scale", "left")
    weigh_all(1, [("a issue gil", "10.000"), ("a return", "5.000")])

    expect send("office", "LOGIN supervisor {token("ann-as-supervisor")}") == "OK ann"
    expect send("office", "SIGNOFF a")
      == "OK job=a status=closed goldsmith=gil issued=10.000 returned=5.000 loss=5.000 tolerance=0.050 signed_by=ann"
  })
}

test "when two supervisors sign off at once, the one who is told OK is the one on record" {
  with_workshop(() => {
    hold_ring()
    log_in("supervisor", "sam")
    simulate(only: [], () => {
      names = ["sue", "sam"]
      replies = tasks.map(names, name => send(name, "SIGNOFF ring"))
      winner = if replies[0].starts_with("OK") { 0 } else { 1 }
      expect replies[winner].ends_with("signed_by={names[winner]}")
      expect replies[1 - winner] == "ERR not_held"
      expect field("ring", "signed_by") == some(names[winner])
    })
  })
}

test "a supervisor can list the jobs that are waiting" {
  with_workshop(() => {
    hold_ring()
    expect send("sue", "JOBS held")
      == "OK 1\njob=ring status=held goldsmith=gil issued=12.500 returned=12.449 loss=0.051 tolerance=0.050"
    expect send("sue", "JOBS held ring") == "OK 0"

    expect send("sue", "SIGNOFF ring").starts_with("OK")
    expect send("sue", "JOBS held") == "OK 0"
    expect send("sue", "JOBS closed").starts_with("OK 1\njob=ring ")
  })
}
