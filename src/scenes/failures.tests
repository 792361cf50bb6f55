// What's saved, and what a client is told, when the disk, the network or the power fails.
import tasks
import server/scenarios { DiskFault, close, power_loss, set_disk_fault, start, wait, write_bytes }
import ./workshop {
  begin_session, expect_ok, field, hold_ring, ledger, log_in, open_and_pair, receive, reconnect,
  restart_workshop, send, show, weigh, with_ring_on_scale, with_workshop,
}

with scenarios

// ## Tares

test "a tare that can't be saved is refused, and the earlier tare and its reading stay current" {
  (fault, refusal) = each((DiskFault.full, "ERR not_saved"), (DiskFault.error, "ERR maybe_saved"))
  with_workshop(() => {
    begin_session("ring issue gil", 1)
    show("1 5 12.500 stable")
    set_disk_fault(fault)
    expect send("ann", "TARE") == refusal
    expect receive("left") == ""
    expect_ok("left", ["TARED 1"])

    set_disk_fault(:ok)
    wait(5s)
    expect send("ann", "RECORD 12.500").starts_with("OK job=ring status=issued")
    expect (field("ring", "issue_tare"), field("ring", "issue_reading")) == (some("1"), some("5"))
  })
}

test "a scale can't use the number of a tare that wasn't saved" {
  fault = each(DiskFault.full, DiskFault.error)
  with_ring_on_scale(() => {
    set_disk_fault(fault)
    expect send("ann", "TARE").starts_with("ERR ")
    expect send("left", "TARED 2") == "ERR stale_tare"
    expect send("left", "READING 2 6 12.400 stable") == "ERR stale_tare"
    expect receive("ann") == "EVENT WITHDRAWN 1"
  })
}

test "whatever fails, a tare's number that anyone has heard isn't used again" {
  with_workshop(() => {
    begin_session("ring issue gil", 1)
    (reply, order) = simulate(() => tasks.all(() => send("ann", "TARE"), () => receive("left")))

    restart_workshop()
    open_and_pair("ring issue gil")
    next = send("ann", "TARE")
    if reply.starts_with("OK") or order.starts_with("TARE") {
      expect next == "OK 3"
    } else if reply == "ERR not_saved" {
      expect next == "OK 2"
    } else {
      expect next is "OK 2" | "OK 3"
    }
  })
}

// ## Issues and returns

test "a weight that can't be saved isn't recorded, and the clerk can try again" {
  with_workshop(() => {
    begin_session("ring issue gil", 1)
    show("1 1 12.500 stable")
    set_disk_fault(:full)
    expect send("ann", "RECORD 12.500") == "ERR not_saved"
    expect send("bob", "JOB ring") == "ERR unknown_job"

    set_disk_fault(:ok)
    expect send("ann", "RECORD 12.500").starts_with("OK job=ring status=issued")
  })
}

test "whatever fails, an issue is saved whole or not at all, and it's safe to weigh it again" {
  with_workshop(() => {
    begin_session("ring issue guy", 1)
    show("1 1 12.500 stable")
    reply = simulate(() => send("ann", "RECORD 12.500"))

    restart_workshop()
    saved = send("bob", "JOB ring")
    if saved == "ERR unknown_job" {
      expect not reply.starts_with("OK")
      expect weigh("ring issue guy", 2, "12.500").starts_with("OK job=ring status=issued")
    } else {
      expect reply != "ERR not_saved"
      expect saved.starts_with(
        "OK job=ring status=issued goldsmith=guy issued=12.500 "
          + "issue_scale=left issue_tare=1 issue_reading=1 issue_clerk=ann issue_at="
      )
      expect send("ann", "OPEN ring issue guy") == "ERR already_issued"
    }
  })
}

test "after a failed sync, repeating a RECORD leaves one weight, which outlasts a power cut" {
  with_workshop(() => {
    begin_session("ring issue gil", 1)
    show("1 1 12.500 stable")
    set_disk_fault(:error)
    expect send("ann", "RECORD 12.500") == "ERR maybe_saved"

    set_disk_fault(:ok)
    wait(5s)
    show("1 2 12.400 stable")
    expect send("ann", "RECORD 12.400") == "OK job=ring status=issued goldsmith=gil issued=12.400"

    restart_workshop()
    expect field("ring", "issued") == some("12.400")
  })
}

test "whatever fails, a return is saved whole or not at all, and a confirmed one is kept" {
  with_workshop(() => {
    expect weigh("ring issue gil", 1, "12.500").starts_with("OK")
    begin_session("ring return", 2)
    show("2 1 11.000 stable")
    reply = simulate(() => send("ann", "RECORD 11.000"))

    power_loss()
    start([])
    reconnect("clerk", "bob")
    expect field("ring", "issued") == some("12.500")
    saved = (field("ring", "status"), field("ring", "loss"))
    if saved == (some("held"), some("1.500")) {
      expect reply != "ERR not_saved"
    } else {
      expect saved == (some("issued"), none)
      expect not reply.starts_with("OK")
    }
  })
}

// ## Slips

// Starts the workshop with 12.500 issued for "ring", and as much again on the scale for slip "a".
// As a part, that's all that is out, so a second one would be too heavy.
fn with_slip_on_scale(kind: Str, scenario: fn()) {
  with_workshop(() => {
    expect weigh("ring issue gil", 1, "12.500").starts_with("OK")
    begin_session("ring {kind} a", 2)
    show("2 1 12.500 stable")
    scenario()
  })
}

fn expect_slip_counted_once(kind: Str) {
  rows = ledger("ring")
  expect rows.size == 2 and rows[1].starts_with("kind={kind} slip=a grams=12.500 ")
  out = if kind == "part" { "0.000" } else { "25.000" }
  expect send("sue", "BALANCE gil").starts_with("OK goldsmith=gil jobs_out=1 out={out} ")
}

test "whatever fails, a slip that's recorded again and again counts once" {
  kind = each("topup", "stones", "part")
  with_slip_on_scale(kind, () => {
    replies = simulate(() => ["RECORD 12.500", "RECORD 12.500"].map(line => send("ann", line)))
    expect not replies.has("ERR more_than_out")

    restart_workshop()
    if ledger("ring").size == 1 {
      expect not replies.any(reply => reply.contains("OK") or reply.contains("ERR slip_used"))
      expect weigh("ring {kind} a", 3, "12.500").starts_with("OK")
    } else {
      expect replies != ["ERR not_saved", "ERR not_saved"]
      expect send("ann", "OPEN ring {kind} a") == "ERR slip_used"
    }

    expect_slip_counted_once(kind)
  })
}

test "a slip whose terminal is lost during the save can't be recorded again from another" {
  kind = each("topup", "stones", "part")
  with_slip_on_scale(kind, () => {
    set_disk_fault(:slow(2s))
    _ = write_bytes("ann", "RECORD 12.500\n", 100ms)
    close("ann")
    expect send("bob", "OPEN ring {kind} a") == "ERR job_busy"

    set_disk_fault(:ok)
    wait(5s)
    expect send("bob", "OPEN ring {kind} a") == "ERR slip_used"
    log_in("clerk", "ann")
    expect_slip_counted_once(kind)
  })
}

test "a slip that wasn't saved isn't used up, and counts once when its RECORD is repeated" {
  kind = each("topup", "stones", "part")
  (fault, refusal) = each((DiskFault.full, "ERR not_saved"), (DiskFault.error, "ERR maybe_saved"))
  with_slip_on_scale(kind, () => {
    set_disk_fault(fault)
    expect send("ann", "RECORD 12.500") == refusal

    set_disk_fault(:ok)
    wait(5s)
    expect send("ann", "RECORD 12.500").starts_with("OK job=ring status=issued ")
    restart_workshop()
    expect_slip_counted_once(kind)
  })
}

// ## Sign-offs

test "whatever fails, a job closes only with its sign-off, and a confirmed one is kept" {
  with_workshop(() => {
    hold_ring()
    reply = simulate(() => send("sue", "SIGNOFF ring"))

    power_loss()
    start([])
    reconnect("clerk", "bob")
    saved = (field("ring", "status"), field("ring", "signed_by"))
    if saved == (some("closed"), some("sue")) {
      expect reply != "ERR not_saved"
    } else {
      expect saved == (some("held"), none)
      expect not reply.starts_with("OK")
    }
  })
}
