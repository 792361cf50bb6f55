// While the scale only flickers around a stable reading, RECORD falls back on that reading.
import tasks
import server/scenarios
import ./workshop {
  begin_session, cancel_session, confirm_tare, expect_ok, expect_recorded, expect_stamp, field,
  ledger, open_and_pair, receive, reconnect, request_tare, send, show, show_all, with_ring_on_scale,
  with_workshop,
}

with scenarios

test "every kind of session falls back on its stable reading through flickers, and no further" {
  out = "job=ring status=issued goldsmith=gil"
  with_workshop(() => {
    begin_session("ring issue gil", 1)
    show("1 1 12.500 settling")
    expect send("ann", "RECORD 12.500") == "ERR settling"
    show_all(1, 2, ["12.500 stable", "12.501 settling", "12.498 settling"])
    expect send("ann", "RECORD 12.498") == "ERR weight_differs"
    expect_recorded("12.500", "{out} issued=12.500")
    expect field("ring", "issue_reading") == some("2")

    // A reading that has strayed isn't forgiven when the weight drifts back.
    begin_session("ring topup t1", 2)
    show_all(2, 1, ["2.500 stable", "2.503 settling"])
    expect send("ann", "RECORD 2.500") == "ERR settling"
    show("2 3 2.500 settling")
    expect send("ann", "RECORD 2.500") == "ERR settling"
    show_all(2, 4, ["2.500 stable", "2.502 settling"])
    expect_recorded("2.500", "{out} issued=15.000 out=15.000")
    expect ledger("ring")[1]
      == "kind=topup slip=t1 grams=2.500 scale=left tare=2 reading=4 clerk=ann"

    // Small steps add up.
    begin_session("ring stones s1", 3)
    show_all(3, 1, ["0.600 stable", "0.599 settling", "0.598 settling", "0.597 settling"])
    for grams in ["0.600", "0.597"] { expect send("ann", "RECORD {grams}") == "ERR settling" }
    cancel_session()

    // A new stable reading replaces the one before it, however close they are.
    begin_session("ring part p1", 4)
    show_all(4, 1, ["3.000 stable", "3.001 stable", "3.000 settling"])
    expect send("ann", "RECORD 3.000") == "ERR weight_differs"
    expect_recorded("3.001", "{out} issued=15.000 returned=3.001 out=11.999")

    // It's the stable weight that's empty, too heavy or over the tolerance.
    begin_session("ring part p2", 5)
    show_all(5, 1, ["0.000 stable", "-0.001 settling"])
    expect send("ann", "RECORD 0") == "ERR empty_tray"
    show_all(5, 3, ["12.000 stable", "11.999 settling"])
    expect send("ann", "RECORD 12.000") == "ERR more_than_out"
    expect send("ann", "RECORD 11.999") == "ERR weight_differs"
    cancel_session()

    begin_session("ring return", 6)
    show("6 1 11.948 stable")
    for number in 2..=1_001 { show("6 {number} 11.950 settling") }
    expect send("ann", "RECORD 11.950") == "ERR weight_differs"
    expect_recorded(
      "11.948",
      "job=ring status=held goldsmith=gil issued=15.000 returned=14.949 loss=0.051 tolerance=0.050",
    )
    expect field("ring", "return_reading") == some("1")
  })
}

test "a weight that's recorded through a flicker has the time of its RECORD" {
  with_ring_on_scale(() => {
    show("1 6 12.500 settling")
    _ = expect_stamp("ann", "RECORD 12.500", "ring", "issue_at")
    expect field("ring", "issue_reading") == some("5")
  })
}

test "a flicker doesn't bring a stable reading back after a withdrawal" {
  (line, reply) = each(
    ("READING 1 7 OL settling", "ERR malformed"),
    ("READING 1 4 9.100 settling", "ERR out_of_order"),
    ("READING 1 5 12.500 stable", "ERR out_of_order"),
    ("READING 7 7 9.100 settling", "ERR stale_tare"),
  )
  is_flicker_withdrawn = each(false, true)
  with_ring_on_scale(() => {
    if is_flicker_withdrawn { show("1 6 12.501 settling") }
    expect send("left", line) == reply
    expect receive("ann") == "EVENT WITHDRAWN 1"
    expect send("ann", "RECORD 12.500") == "ERR no_reading"
    show("1 8 12.501 settling")
    expect send("ann", "RECORD 12.500") == "ERR settling"

    show_all(1, 9, ["12.500 stable", "12.501 settling"])
    expect_recorded("12.500")
    expect field("ring", "issue_reading") == some("9")
  })
}

type Restart = new_tare | new_connection | new_session

test "a flicker doesn't bring back a stable reading from an earlier tare, connection or session" {
  restart = each(Restart.all)
  with_ring_on_scale(() => {
    match restart {
      :new_tare => {}
      :new_connection => {
        reconnect("scale", "left")
        expect receive("ann") == "EVENT DISCONNECTED left"
        expect_ok("ann", ["PAIR left"])
      }
      :new_session => {
        cancel_session()
        open_and_pair("ring issue gil")
      }
    }

    request_tare(2)
    confirm_tare(2)
    show("2 6 12.501 settling")
    expect send("ann", "RECORD 12.500") == "ERR settling"
  })
}

test "when a RECORD crosses with a flicker, the stable reading is recorded whichever comes first" {
  with_ring_on_scale(() => {
    (heard, _) = simulate(
      only: [],
      () => tasks.all(
        () => send("ann", "RECORD 12.500"),
        () => send("left", "READING 1 6 12.501 settling"),
      ),
    )
    lines = "{heard}\n{receive("ann")}"
    expect lines.trim_prefix("EVENT READING 1 6 12.501 settling\n").trim_end()
      == "OK job=ring status=issued goldsmith=gil issued=12.500"
    expect field("ring", "issue_reading") == some("5")
  })
}
