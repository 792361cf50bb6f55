// Clients that fall silent, leave a line half sent or stop reading.
import net
import tasks
import server/scenarios { checkpoint, close, wait, write_bytes }
import ../main { token }
import ./bare { read_all, readings, with_ring_on_bare_scale }
import ./workshop {
  begin_session, expect_ok, log_in, open_and_pair, receive, reconnect, record, send, show,
  with_workshop,
}

with scenarios

// ## Scales

test "a scale that falls silent is dropped, and its clerk can choose another" {
  with_workshop(() => {
    open_and_pair("ring issue gil")
    wait(20s)
    expect_ok("right", ["PING"])
    wait(20s)
    expect receive("left") == "BYE idle"
    expect receive("ann") == "EVENT DISCONNECTED left"
    expect_ok("ann", ["PAIR right"])
  })
}

test "a scale that has stopped reading is dropped after 30 silent seconds too" {
  with_ring_on_bare_scale(scale => {
    // The server is stuck on its replies to these, so it never hears that the weight has changed.
    lines = "PING\n".repeat(50_000) + "READING 1 2 3.000 settling\n"
    _ = tasks.limit_waits(1s, () => Net.write(scale, lines))
    wait(30s)
    expect send("ann", "RECORD 12.500") == "EVENT DISCONNECTED left\nERR not_paired"
    Net.close(scale)
  })
}

test "a scale is dropped 30 seconds after it falls silent, whatever it left unread or unfinished" {
  line = each("PING\n", "TARED 1\n", "READING 1 1 3 settling\n", "JOB ring\n")
  count = each(0, 1, 3_000, 10_000, 30_000)
  unfinished = each("", "READING 1 2")
  with_ring_on_bare_scale(scale => {
    _ = tasks.limit_waits(500ms, () => Net.write(scale, line.repeat(count) + unfinished))

    wait(28s)
    is_refused = line.starts_with("READING") or line.starts_with("JOB")
    event = if is_refused and count > 0 { "EVENT WITHDRAWN 1\n" } else { "" }
    expect send("ann", "PAIR left") == "{event}ERR already_paired"
    wait(2s)
    expect send("ann", "RECORD 12.500") == "EVENT DISCONNECTED left\nERR not_paired"
    log_in("scale", "left")
    Net.close(scale)
  })
}

test "a clerk's RECORDs don't keep a silent scale connected" {
  unfinished = each("", "READING 1 2")
  with_ring_on_bare_scale(scale => {
    scale.add(unfinished)
    for _ in 0..4 {
      wait(7s)
      expect record("3.000") == "ERR weight_differs"
    }

    wait(2.5s)
    expect record("12.500") == "ERR not_paired"
    Net.close(scale)
  })
}

// ## Clerks and supervisors

test "a terminal that's left alone is signed out, and its session ends" {
  with_workshop(() => {
    expect_ok("ann", ["OPEN ring issue gil"])
    wait(14m, jumps: 5)
    expect send("bob", "OPEN ring issue gil") == "ERR job_busy"
    wait(2m, jumps: 5)
    for name in ["ann", "sue"] { expect receive(name) == "BYE idle" }
    expect_ok("bob", ["OPEN ring issue gil"])
  })
}

test "a clerk who leaves a line half sent loses its session after 30 seconds" {
  with_workshop(() => {
    expect_ok("bob", ["OPEN c issue gil"])
    expect write_bytes("bob", "PAIR le", 25s).bytes().is_empty()
    expect send("ann", "OPEN c issue gil") == "ERR job_busy"

    wait(5s)
    expect receive("bob") == "BYE idle"
    expect_ok("ann", ["OPEN c issue gil"])
  })
}

test "a terminal that stops reading delays nobody, and loses its session after a minute" {
  with_workshop(() => {
    terminal = net.connect("127.0.0.1", scenarios.port)
    lines = "LOGIN clerk {token("ann")}\nOPEN ring issue gil\nPAIR left\n" + "PING\n".repeat(50_000)
    _ = tasks.limit_waits(500ms, () => Net.write(terminal, lines))
    for _ in 0..3 {
      wait(19s)
      expect_ok("left", ["PING"])
      expect send("bob", "OPEN ring issue gil") == "ERR job_busy"
    }

    wait(3s)
    open_and_pair("ring issue gil", "bob")
    Net.close(terminal)
  })
}

test "a terminal stays signed in by its own lines, and not by its scale's readings" {
  with_workshop(() => {
    begin_session("ring issue gil", 1)
    for number in 0..35 {
      wait(25s)
      show("1 {number} 12.500 stable")
    }

    for name in ["bob", "sue"] { expect_ok(name, ["PING"]) }
    for _ in 0..2 {
      _ = send("left", "PING")
      wait(20s)
    }

    expect receive("ann") == "BYE idle"
    expect send("sue", "SCALES") == "OK 1\nscale=left status=free"
    open_and_pair("ring issue gil", "bob")
  })
}

fn wait_until(ms: Int) { wait(Duration.from_ms(ms - checkpoint().at)) }

test "a silent clerk's 15 minutes don't start again when its scale disconnects" {
  with_workshop(() => {
    open_and_pair("e issue gil")
    paired_at = checkpoint().at
    while checkpoint().at - paired_at < 10m.ms() {
      wait(5s)
      expect_ok("left", ["PING"])
    }

    close("left")
    expect receive("ann") == "EVENT DISCONNECTED left"
    wait_until(paired_at + 14m.ms())
    reconnect("clerk", "bob")
    expect send("bob", "OPEN e issue gil") == "ERR job_busy"

    wait_until(paired_at + 15m.ms())
    expect receive("ann") == "BYE idle"
    expect_ok("bob", ["OPEN e issue gil"])
  })
}

// What may happen while a clerk sends no line, and reads nothing. Some of these can run into a
// shorter limit, on half a line or on events that have backed up.
table Meanwhile      | may_end_early: Bool {
  scale_reports      | false
  scale_garbles      | false
  scale_hangs_up     | false
  scale_reconnects   | false
  scale_floods       | true
  clerk_sends_a_byte | true
}

// The scale reports every 20 seconds while it's connected, so there are 45 turns in 15 minutes.
type Turn = Int where 0 <= it < 45

fn check_silent_clerk(plan: Map<Turn, Meanwhile>) {
  with_workshop(() => {
    terminal = net.connect("127.0.0.1", scenarios.port)
    terminal.add("LOGIN clerk {token("ann")}\nOPEN ring issue gil\nPAIR left\nTARE\n")
    last_line_at = checkpoint().at
    expect receive("left") == "TARE 1"
    expect_ok("left", ["TARED 1"])

    var is_connected = true
    for turn in 0..45 {
      wait_until(last_line_at + turn * 20_000 + 10_000)
      first = turn * 10_000
      match plan.get(turn) else :scale_reports {
        :clerk_sends_a_byte => _ = Net.write(terminal, " ")
        _ if not is_connected => {}
        :scale_reports => {}
        :scale_garbles => _ = send("left", "READING")
        :scale_floods => _ = send("left", readings(1, first, first + 2_000, "1 stable").trim_end())
        :scale_reconnects => reconnect("scale", "left")
        :scale_hangs_up => {
          close("left")
          is_connected = false
        }
      }

      if is_connected { _ = send("left", "READING 1 {first + 9_000} 2 settling") }
    }

    reconnect("clerk", "bob")
    wait_until(last_line_at + 15m.ms() - 500)
    is_exact = not plan.any((_, it) => it.may_end_early)
    if is_exact { expect send("bob", "OPEN ring issue gil") == "ERR job_busy" }

    wait_until(last_line_at + 15m.ms() + 100)
    expect not send("bob", "SCALES").contains("busy")
    expect_ok("bob", ["OPEN ring issue gil"])
    if is_exact { expect read_all(terminal).ends_with("\nBYE idle") }
  })
}

test "a clerk loses its job and its scale 15 minutes after its last line, whatever happens meanwhile" (
  plan: Map<Turn, Meanwhile>,
) {
  check_silent_clerk(plan)
}

test "nothing in a silent clerk's last seconds gives it more time" {
  check_silent_clerk(Map.of_pairs([(Turn(44), each(Meanwhile.all))]))
}
