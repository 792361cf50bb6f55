// From a tare, through the scale's readings, to a recorded weight.
import tasks
import server/scenarios { close, set_disk_fault, wait }
import ./workshop {
  begin_session, confirm_tare, expect_ok, field, open_and_pair, receive, request_tare,
  restart_workshop, send, show, weigh, with_workshop,
}

with scenarios

// ## Tares

test "only the paired scale can confirm a tare, and only the latest one" {
  with_workshop(() => {
    expect_ok("ann", ["OPEN ring issue gil"])
    expect send("ann", "TARE") == "ERR not_paired"
    expect_ok("ann", ["PAIR left"])
    expect send("left", "TARED 1") == "ERR stale_tare"
    request_tare(1)
    request_tare(2)

    expect send("left", "TARED 1") == "ERR stale_tare"
    expect send("right", "TARED 2") == "ERR not_paired"
    expect send("ann", "TARED 2") == "ERR forbidden"
    confirm_tare(2)

    expect_ok("ann", ["CANCEL"])
    expect receive("left") == "STOP"
  })
}

test "a scale that was never sent a TARE gets no STOP" {
  with_workshop(() => {
    expect_ok("ann", ["OPEN a issue gil", "PAIR left", "CANCEL"])
    expect receive("left") == ""
  })
}

test "a tare's number isn't used again after a power cut" {
  with_workshop(() => {
    open_and_pair("ring issue gil")
    request_tare(1)

    restart_workshop()
    open_and_pair("ring issue gil")
    request_tare(2)
    expect send("left", "TARED 1") == "ERR stale_tare"
  })
}

test "a scale that drops while a tare is being saved leaves the session unpaired" {
  with_workshop(() => {
    open_and_pair("ring issue gil")
    set_disk_fault(:slow(1s))
    (heard, _) = tasks.all(
      () => send("ann", "TARE"),
      () => {
        wait(100ms)
        close("left")
      },
    )
    expect heard == "ERR not_paired\nEVENT DISCONNECTED left"
  })
}

// ## Readings

test "a reading is refused unless it's the paired scale's newest since the confirmed tare" {
  with_workshop(() => {
    begin_session("ring issue gil", 1)
    show("1 7 -0.020 settling")
    show("1 9 12.500 stable")
    expect send("left", "READING 1 8 12.400 stable") == "ERR out_of_order"
    expect send("left", "READING 1 9 12.400 stable") == "ERR out_of_order"
    expect receive("ann") == "EVENT WITHDRAWN 1"
    expect send("right", "READING 1 10 12.400 stable") == "ERR not_paired"
    expect send("ann", "READING 1 10 12.400 stable") == "ERR forbidden"

    request_tare(2)
    expect send("left", "READING 1 10 12.500 stable") == "ERR stale_tare"
    expect send("left", "READING 2 11 12.500 stable") == "ERR not_tared"
    confirm_tare(2)
    expect send("left", "READING 1 12 12.500 stable") == "ERR stale_tare"
    show("2 1 0.000 stable")
  })
}

test "a burst from the scale ends with the clerk seeing the tare and the last reading" {
  with_workshop(() => {
    open_and_pair("ring issue gil")
    request_tare(1)
    expect send("left", "TARED 1\nREADING 1 1 3 settling\nREADING 1 2 5 stable") == "OK\nOK\nOK"
    events = receive("ann")
    expect events.starts_with("EVENT TARED 1\n")
    expect events.ends_with("\nEVENT READING 1 2 5.000 stable")
  })
}

// ## RECORD

test "a job whose loss is within the tolerance closes on its return" {
  with_workshop(() => {
    expect weigh("ring issue gil", 1, "12.500")
      == "OK job=ring status=issued goldsmith=gil issued=12.500"
    expect send("ann", "OPEN ring issue gil") == "ERR already_issued"
    expect weigh("ring return", 2, "12.450")
      == "OK job=ring status=closed goldsmith=gil issued=12.500 returned=12.450 loss=0.050 tolerance=0.050"
    expect send("ann", "OPEN ring return") == "ERR already_returned"

    for (name, value) in [("scale", "left"), ("tare", "2"), ("reading", "1"), ("clerk", "ann")] {
      expect field("ring", "return_{name}") == some(value)
    }

    expect field("ring", "issue_tare") == some("1")
  })
}

test "only the last stable reading can be recorded, and not once the tray has moved" {
  with_workshop(() => {
    begin_session("ring issue gil", 1)
    expect send("ann", "RECORD 12.500") == "ERR no_reading"
    show("1 1 0.000 stable")
    expect send("ann", "RECORD 12.500") == "ERR weight_differs"
    expect send("ann", "RECORD 0") == "ERR empty_tray"
    show("1 2 12.500 stable")
    show("1 3 12.503 settling")
    expect send("ann", "RECORD 12.500") == "ERR settling"
    show("1 4 -3.000 stable")
    expect send("ann", "RECORD -3.000") == "ERR malformed"
    expect send("ann", "RECORD 12.500") == "ERR weight_differs"
    expect send("ann", "JOB ring") == "ERR unknown_job"
  })
}

test "a weight from before a new tare can't be recorded, whenever it arrives" {
  with_workshop(() => {
    begin_session("ring issue gil", 1)
    show("1 1 12.500 stable")
    request_tare(2)
    expect send("ann", "RECORD 12.500") == "ERR not_tared"
    confirm_tare(2)
    expect send("left", "READING 1 2 12.500 stable") == "ERR stale_tare"
    expect send("ann", "RECORD 12.500") == "ERR no_reading"
  })
}

test "a reading that crosses with a new tare is never recorded after it" {
  with_workshop(() => {
    begin_session("ring issue gil", 1)
    simulate(only: [], () => {
      (heard, _) = tasks.all(
        () => send("ann", "TARE\nRECORD 12.500"),
        () => send("left", "READING 1 1 12.500 stable"),
      )
      expect heard.ends_with("OK 2\nERR not_tared")
    })
  })
}

test "two benches that tare and record at once each get their own number and weight" {
  benches = [("ann", "left", "ring", "12.500"), ("bob", "right", "chain", "3.000")]
  with_workshop(() => {
    for (clerk, scale, job, _) in benches { open_and_pair("{job} issue gil", clerk, scale) }

    tares = simulate(only: [], () => tasks.map(benches, ((clerk, scale, job, grams)) => {
      tare: Text = send(clerk, "TARE").trim_prefix("OK ")
      expect receive(scale) == "TARE {tare}"
      expect_ok(scale, ["TARED {tare}", "READING {tare} 1 {grams} stable"])
      expect receive(clerk) == "EVENT TARED {tare}\nEVENT READING {tare} 1 {grams} stable"
      expect send(clerk, "RECORD {grams}")
        == "OK job={job} status=issued goldsmith=gil issued={grams}"
      tare
    }))

    expect tares.sorted() == ["1", "2"]
    for i, (clerk, scale, job, _) in benches {
      expect send("sue", "JOB {job}")
        .contains(" issue_scale={scale} issue_tare={tares[i]} issue_reading=1 issue_clerk={clerk} ")
    }
  })
}
