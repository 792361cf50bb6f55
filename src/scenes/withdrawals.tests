// A scale's refused line withdraws its reading, unless it was only delayed from an earlier tare.
import tasks
import server/scenarios { DiskFault, set_disk_fault, wait }
import ./workshop {
  begin_session, confirm_tare, expect_ok, expect_recorded, field, open_and_pair, receive,
  request_tare, send, show, with_ring_on_scale, with_workshop,
}

with scenarios

// ## Lines that withdraw

test "an overload withdraws the reading before it, once, and the next good one counts" {
  with_ring_on_scale(() => {
    for _ in 0..2 {
      expect send("left", "READING 1 6 OL settling") == "ERR malformed"
    }

    expect receive("ann") == "EVENT WITHDRAWN 1"
    expect send("ann", "RECORD 12.500") == "ERR no_reading"
    show("1 6 9.100 stable")
    expect_recorded("9.100")
  })
}

test "a scale whose numbers start again loses its reading, and needs a new tare" {
  with_ring_on_scale(() => {
    expect send("left", "READING 1 1 9.100 stable") == "ERR out_of_order"
    expect receive("ann") == "EVENT WITHDRAWN 1"
    expect_ok("left", ["TARED 1"])
    for line in ["READING 1 2 9.100 stable", "READING 1 5 12.500 stable"] {
      expect send("left", line) == "ERR out_of_order"
    }

    expect send("ann", "RECORD 12.500") == "ERR no_reading"
    request_tare(2)
    confirm_tare(2)
    show("2 1 9.100 stable")
    expect_recorded("9.100")
  })
}

test "any malformed line or repeated reading withdraws the latest, and the scale stays paired" {
  (line, reply) = each(
    ("READING 1 6 12.5004 stable", "ERR malformed"),
    ("READING 7 6 OL stable", "ERR malformed"),
    (" \tREADING\t1 6\r", "ERR malformed"),
    ("READING", "ERR malformed"),
    ("TARED", "ERR malformed"),
    ("TARED one", "ERR malformed"),
    ("PING READING", "ERR malformed"),
    ("RECORD OL", "ERR malformed"),
    ("READING 1 5 12.500 stable", "ERR out_of_order"),
  )
  is_settling = each(false, true)
  with_ring_on_scale(() => {
    if is_settling { show("1 6 12.500 settling") }
    expect send("left", line) == reply
    expect receive("ann") == "EVENT WITHDRAWN 1"
    expect send("ann", "RECORD 12.500") == "ERR no_reading"
    expect send("ann", "SCALES") == "OK 2\nscale=left status=busy job=ring\nscale=right status=free"
    expect receive("left") == ""
  })
}

test "a reading that runs into another line, or names a tare that was never requested, withdraws" {
  (line, reply) = each(
    ("TARED 5READING 5 99 20 stable", "ERR malformed"),
    ("PING READING 5 99 20 stable", "ERR malformed"),
    ("JOB a", "ERR forbidden"),
    ("READING 0 99 20 stable", "ERR stale_tare"),
    ("READING 6 99 20 stable", "ERR stale_tare"),
    ("READING 999999 99 20 stable", "ERR stale_tare"),
    ("TARED 0", "ERR stale_tare"),
    ("TARED 999999", "ERR stale_tare"),
  )
  with_workshop(() => {
    open_and_pair("ring issue gil")
    for number in 1..=5 { request_tare(number) }
    confirm_tare(5)
    for number in 1..=2 {
      show("5 {number} 12.500 stable")
      expect send("left", line) == reply
      expect receive("ann") == "EVENT WITHDRAWN 5"
      expect send("ann", "RECORD 12.500") == "ERR no_reading"
    }
  })
}

test "when a RECORD crosses with a bad reading, the weight is recorded or withdrawn, never both" {
  line = each("READING 1 6 OL settling", "READING 1 5 12.500 stable")
  with_ring_on_scale(() => {
    (heard, _) = simulate(
      only: [],
      () => tasks.all(() => send("ann", "RECORD 12.500"), () => send("left", line)),
    )
    lines = "{heard}\n{receive("ann")}"
    if field("ring", "issued") is none {
      expect lines.lines().sorted() == ["ERR no_reading", "EVENT WITHDRAWN 1"]
    } else {
      expect lines == "OK job=ring status=issued goldsmith=gil issued=12.500\n"
    }
  })
}

// ## Lines that change nothing

test "a line from any earlier tare, a second TARED or a PING changes nothing, even in a flicker" {
  tare = each(2, 6)
  (grams, flicker) = each(("12.500", "12.501"), ("9.100", "9.101"))
  is_flickering = each(false, true)

  // These are numbered below, at and above the readings of the current tare.
  delayed = ["1 12.500 stable", "5 12.500 stable", "6 9 settling", "7 9.1 settling", "99 20 stable"]
  with_ring_on_scale(() => {
    for number in 2..=tare { request_tare(number) }
    confirm_tare(tare)
    show("{tare} 5 {grams} stable")
    if is_flickering { show("{tare} 6 {flicker} settling") }

    for earlier in 1..tare {
      for it in delayed {
        expect send("left", "READING {earlier} {it}") == "ERR stale_tare"
      }

      expect send("left", "TARED {earlier}") == "ERR stale_tare"
      expect_ok("left", ["TARED {tare}", "PING"])
    }

    expect receive("ann") == ""
    expect_recorded(grams)
    expect field("ring", "issue_reading") == some("5")
  })
}

test "another client's reading, good or bad, changes nothing, even in a flicker" {
  is_flickering = each(false, true)
  with_ring_on_scale(() => {
    if is_flickering { show("1 6 12.501 settling") }
    for other in ["right", "bob", "sue"] {
      expect send(other, "READING 1 7 OL settling") == "ERR malformed"
    }

    // A malformed line withdraws its own scale's reading, even though it names an earlier tare.
    begin_session("chain issue gil", 2, "bob", "right")
    show("2 1 3.000 stable", "bob", "right")
    expect send("right", "READING 1 7 OL settling") == "ERR malformed"
    expect receive("bob") == "EVENT WITHDRAWN 2"
    expect_recorded("12.500")
  })
}

test "a bad reading causes no event if there's nothing to withdraw" {
  with_ring_on_scale(() => {
    request_tare(2)
    expect send("left", "READING 2 1 OL settling") == "ERR malformed"
    confirm_tare(2)
    expect send("left", "READING 2 1 OL settling") == "ERR malformed"
    expect receive("ann") == ""
  })
}

// ## Lines during a save

// Keeps Ann's RECORD waiting on the disk while the scale sends these lines. Returns what she hears.
fn record_while_scale_sends(lines: Str, outcome: DiskFault) -> Text {
  set_disk_fault(:slow(2s))
  (heard, _) = tasks.all(
    () => send("ann", "RECORD 12.500"),
    () => {
      wait(100ms)
      _ = send("left", lines)
      set_disk_fault(outcome)
    },
  )
  heard
}

test "a terminal that falls behind is never left showing a withdrawn reading" {
  (burst, event) = each(
    ("READING", "WITHDRAWN 1"),
    ("READING 1 6 9.100 stable\nREADING", "WITHDRAWN 1"),
    ("READING\nREADING 1 6 9.100 stable\nREADING", "WITHDRAWN 1"),
    ("READING\nREADING 1 6 12.500 stable", "READING 1 6 12.500 stable"),
    ("READING\nHELLO", "DISCONNECTED left"),
  )
  with_ring_on_scale(() => {
    expect record_while_scale_sends(burst, :error) == "ERR maybe_saved\nEVENT {event}"
  })
}

test "a reading that's withdrawn during a save that fails can't be recorded by trying again" {
  with_ring_on_scale(() => {
    expect record_while_scale_sends("READING 1 6 OL settling", :error)
      == "ERR maybe_saved\nEVENT WITHDRAWN 1"
    set_disk_fault(:ok)
    wait(5s)
    expect send("ann", "RECORD 12.500") == "ERR no_reading"
    expect send("ann", "JOB ring") == "ERR unknown_job"
  })
}

test "a bad reading is too late for a weight that's already being saved" {
  with_ring_on_scale(() => {
    expect record_while_scale_sends("READING 1 6 OL settling", :ok)
      == "OK job=ring status=issued goldsmith=gil issued=12.500"
    expect receive("ann") == ""
  })
}

test "after a failed save, a RECORD can be repeated if the tray only flickered meanwhile" {
  (grams, reply) = each(
    ("12.502", "OK job=ring status=issued goldsmith=gil issued=12.500"),
    ("12.503", "ERR settling"),
  )
  with_ring_on_scale(() => {
    // Ann is never shown the first of these, but it counts.
    burst = "READING 1 6 {grams} settling\nREADING 1 7 12.500 settling"
    expect record_while_scale_sends(burst, :error)
      == "ERR maybe_saved\nEVENT READING 1 7 12.500 settling"
    set_disk_fault(:ok)
    wait(5s)
    expect send("ann", "RECORD 12.500") == reply
  })
}
