// A RECORD waits for the server to run the lines that its scale has already sent.
import net
import sim
import tasks
import server/scenarios { wait, write_bytes }
import ./bare { read_all, readings, tare_bare_scale, with_bare_scale, with_ring_on_bare_scale }
import ./workshop { begin_session, field, open_and_pair, receive, record, send, show }

with scenarios

// Has Ann record 12.500 as soon as `act` is done. The server's tasks then run in any order, but the
// network delays nothing, so whatever `act` sent has reached the server.
fn record_after(act: fn()) -> Text {
  simulate(only: [], () => {
    sim.set_max_delay(0s)
    act()
    record("12.500")
  })
}

test "a RECORD doesn't overtake a burst of readings that reached the server before it" {
  with_bare_scale("a issue gil", scale => {
    tare_bare_scale(scale, 1)
    scale.add("READING 1 1 12.500 stable\n")
    expect read_all(scale) == "OK"

    expect record_after(() => {
      scale.add(readings(1, 2, 51, "12.501 settling") + "READING 1 52 20.000 settling\n")
    }) == "ERR settling"

    scale.add("READING 1 53 20.000 stable\n")
    expect record("20.000") == "OK job=a status=issued goldsmith=gil issued=20.000"
    expect field("a", "issue_reading") == some("53")
  })
}

// Something that a scale sends, with the reply to RECORD 12.500 that it leads to. One without a
// reply leaves that as it was.
table Sent    | line: Str                      | reply: Str? {
  ping        | "PING"                         | none
  tared       | "TARED 1"                      | none
  same_weight | "READING 1 NUMBER 12.5 stable" | "OK job=ring status=issued goldsmith=gil issued=12.500"
  new_weight  | "READING 1 NUMBER 20 stable"   | "ERR weight_differs"
  movement    | "READING 1 NUMBER 30 settling" | "ERR settling"
  overload    | "READING 1 NUMBER OL settling" | "ERR no_reading"
}

table Ending     | text: Str         | is_gone: Bool {
  falls_quiet    | ""                | false
  half_sends     | "READING 1 999 3" | false
  hangs_up       | ""                | true
  sends_nonsense | "HELLO\n"         | true
}

test "a RECORD is answered as if the server had already run every whole line that had reached it" (
  sent: List<Sent>,
  pings_ahead: u8,
  bytes_per_write: u8,
  ending: Ending,
) {
  var text = "PING\n".repeat(Int(pings_ahead) * 20)
  var reply = "OK job=ring status=issued goldsmith=gil issued=12.500"
  for i, it in sent {
    text.add(it.line.replace("NUMBER", "{i + 2}") + "\n")
    if it.reply is some(next) { reply = next }
  }

  text.add(ending.text)
  with_ring_on_bare_scale(scale => {
    heard = record_after(() => {
      for piece in text.bytes.chunks(1 + Int(bytes_per_write) * 40) { scale.add(piece) }
      if ending is :hangs_up { Net.shutdown(scale) }
    })

    expect heard == if ending.is_gone { "ERR not_paired" } else { reply }
  })
}

test "a scale that streams or has half sent a line keeps no RECORD waiting" {
  with_bare_scale("c issue gil", scale => {
    tare_bare_scale(scale, 1)
    reply = tasks.cancel_when(
      () => {
        wait(1s)
        record("5.000", timeout: 50ms)
      },
      () => for number in 1..=200 {
        if Net.write(scale, "READING 1 {number} 5.000 stable\n") is not :sent { return }
        _ = tasks.sleep(10ms)
      },
    )
    expect reply == "OK job=c status=issued goldsmith=gil issued=5.000"

    open_and_pair("c topup t1")
    tare_bare_scale(scale, 2)
    scale.add("READING 2 1 1.000 stable\nREADING 2 2 9.0")
    expect record("1.000", timeout: 50ms)
      == "OK job=c status=issued goldsmith=gil issued=6.000 out=6.000"
    scale.add("00 stable\n")
    expect read_all(scale) == "OK\nSTOP\nERR not_paired"
  })
}

// ## A scale that is behind

// This many replies are more than the simulated network holds for a scale that doesn't read them.
const too_many_replies = 23_000

test "a RECORD is refused while its scale's replies are backed up, and goes through afterward" {
  with_bare_scale("b issue gil", scale => {
    tare_bare_scale(scale, 1)
    scale.add(readings(1, 1, too_many_replies, "12.500 stable"))
    scale.add("READING 1 {too_many_replies + 1} 20.000 stable\n")
    wait(5s)
    expect record("12.500") == "ERR scale_behind"
    expect send("bob", "JOB b") == "ERR unknown_job"

    expect read_all(scale).lines().size == too_many_replies + 1
    expect record("20.000") == "OK job=b status=issued goldsmith=gil issued=20.000"
  })
}

// Starts the workshop with Ann's session paired with a left scale whose replies are backed up.
fn with_scale_behind(scenario: fn(net.Conn)) {
  with_bare_scale("ring issue gil", scale => {
    scale.add("PING\n".repeat(too_many_replies))
    scenario(scale)
  })
}

test "a RECORD waits two seconds for its scale, and holds up no other session or earlier reply" {
  with_scale_behind(_ => {
    begin_session("chain issue gil", 1, "bob", "right")
    show("1 1 3.000 stable", "bob", "right")
    expect write_bytes("ann", "PING\nRECORD 1\nRECORD 1\n", 50ms).bytes() == "OK\n".bytes
    expect record("3.000", clerk: "bob", timeout: 50ms).starts_with("OK job=chain ")
    expect receive("ann") == ""

    // The session hasn't even been tared, but that refusal comes later.
    for _ in 0..2 {
      expect write_bytes("ann", "", 2s).bytes() == "ERR scale_behind\n".bytes
    }

    expect send("bob", "OPEN ring issue gil") == "ERR job_busy"
  })
}

test "a RECORD that's waiting goes on as soon as its scale catches up or disconnects" {
  is_gone = each(false, true)
  with_scale_behind(scale => {
    (reply, _) = tasks.all(
      () => record("1", timeout: 1.1s),
      () => {
        wait(1s)
        if is_gone { Net.close(scale) } else { _ = read_all(scale) }
      },
    )
    expect reply == if is_gone { "ERR not_paired" } else { "ERR not_tared" }
  })
}
