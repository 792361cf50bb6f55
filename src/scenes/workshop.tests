// The helpers that this folder's tests share. Each test is a scene, which runs the real main on a
// simulated network, disk and clock. Ann and Bob are clerks, left and right are scales, and Sue and
// Sam are supervisors.
import time
import server/scenarios {
  checkpoint, close, power_loss, start, wait, write_bytes, write_bytes_until,
}
import ../main { token, with_server }

// ## Talking to the server

// Sends a line on the named connection, which stays open, and returns all that then arrives.
pub fn send(connection: Str, line: Str) -> Text {
  write_bytes(connection, "{line}\n", 5s).bytes().utf8_lossy().trim_end()
}

pub fn receive(connection: Str) -> Text {
  write_bytes(connection, "", 1s).bytes().utf8_lossy().trim_end()
}

pub fn expect_ok(connection: Str, lines: [Str]) {
  for line in lines { expect send(connection, line) == "OK" }
}

// Sends text, and returns the reply if the server then closes the connection.
pub fn last_words(connection: Str, text: Str) -> Text {
  reply = write_bytes(connection, text, 1s)
  expect reply.is_closed()
  reply.bytes().utf8_lossy().trim_end()
}

// ## Signing in

// The connection is named after the client.
pub fn log_in(role: Str, name: Str) {
  expect send(name, "LOGIN {role} {token(name)}") == "OK {name}"
}

// Signs a client in on a new connection, as it would after losing the server.
pub fn reconnect(role: Str, name: Str) {
  close(name)
  wait(1s)
  log_in(role, name)
}

pub fn log_everyone_in() {
  for name in ["ann", "bob"] { log_in("clerk", name) }
  for name in ["left", "right"] { log_in("scale", name) }
  log_in("supervisor", "sue")
}

// Starts the server with two clerks, two scales and a supervisor signed in.
pub fn with_workshop(scenario: fn()) {
  with_server(() => {
    log_everyone_in()
    scenario()
  })
}

// Cuts the power, starts the server with this tolerance, and signs everyone in again.
pub fn restart_workshop(tolerance: Str = "0.050") {
  power_loss()
  start(["--listen", "127.0.0.1:8090", "--tolerance", tolerance])
  for name in ["ann", "bob", "left", "right", "sue"] { close(name) }
  log_everyone_in()
}

// ## The steps of a session
//
// Each checks what both the clerk and the scale hear. They're Ann and left unless others are named.

pub fn open_and_pair(open: Str, clerk: Str = "ann", scale: Str = "left") {
  expect_ok(clerk, ["OPEN {open}", "PAIR {scale}"])
}

pub fn request_tare(number: Int, clerk: Str = "ann", scale: Str = "left") {
  expect send(clerk, "TARE") == "OK {number}"
  expect receive(scale) == "TARE {number}"
}

pub fn confirm_tare(number: Int, clerk: Str = "ann", scale: Str = "left") {
  expect_ok(scale, ["TARED {number}"])
  expect receive(clerk) == "EVENT TARED {number}"
}

// Has the scale send a reading, which the clerk is shown.
pub fn show(reading: Str, clerk: Str = "ann", scale: Str = "left") {
  expect_ok(scale, ["READING {reading}"])
  expect receive(clerk) == "EVENT READING {reading}"
}

// Has the left scale send these weights under one tare, numbered from `first`. Ann is shown each.
pub fn show_all(tare: Int, first: Int, weights: [Str]) {
  for i, weight in weights { show("{tare} {first + i} {weight}") }
}

fn is_reply(line: Str) -> Bool { line.starts_with("OK") or line.starts_with("ERR") }

// Returns the reply to a clerk's RECORD, without the events around it.
pub fn record(grams: Str, clerk: Str = "ann", timeout: Duration = 3s) -> Text {
  heard = write_bytes_until(
    clerk,
    "RECORD {grams}\n",
    timeout,
    reply => reply.bytes().utf8_lossy().lines().any(is_reply),
  )
  heard.bytes().utf8_lossy().lines().filter(is_reply).join("\n")
}

// Has Ann record this weight. The reply has to be `job_line`, or by default the ring's issue to
// Gil.
pub fn expect_recorded(grams: Str, job_line: Str? = none) {
  ring_issued = "job=ring status=issued goldsmith=gil issued={grams}"
  expect send("ann", "RECORD {grams}") == "OK {job_line else ring_issued}"
  expect receive("left") == "STOP"
}

pub fn cancel_session() {
  expect_ok("ann", ["CANCEL"])
  expect receive("left") == "STOP"
}

// ## Several steps at once

// Opens, pairs and tares a session.
pub fn begin_session(open: Str, tare: Int, clerk: Str = "ann", scale: Str = "left") {
  open_and_pair(open, clerk, scale)
  request_tare(tare, clerk, scale)
  confirm_tare(tare, clerk, scale)
}

// Has Ann take a whole session, from OPEN to RECORD, and returns the reply to that.
pub fn weigh(open: Str, tare: Int, grams: Str) -> Text {
  begin_session(open, tare)
  show("{tare} 1 {grams} stable")
  reply = send("ann", "RECORD {grams}")
  expect receive("left") == "STOP"
  reply
}

// Weighs each `(open, grams)` in turn, under one tare each. All of them have to be accepted.
pub fn weigh_all(first_tare: Int, trays: [(Str, Str)]) {
  for i, (open, grams) in trays { expect weigh(open, first_tare + i, grams).starts_with("OK") }
}

// Starts the workshop with a stable 12.500, numbered 5, in Ann's session on the left scale.
pub fn with_ring_on_scale(scenario: fn()) {
  with_workshop(() => {
    begin_session("ring issue gil", 1)
    show("1 5 12.500 stable")
    scenario()
  })
}

// Leaves the job "ring" a milligram over the tolerance.
pub fn hold_ring() {
  expect weigh("ring issue gil", 1, "12.500").starts_with("OK")
  expect weigh("ring return", 2, "12.449")
    == "OK job=ring status=held goldsmith=gil issued=12.500 returned=12.449 loss=0.051 tolerance=0.050"
}

// ## Reading jobs back

// Returns one field of a job, as Bob sees it.
pub fn field(job: Str, name: Str) -> Text? {
  prefix = "{name}="
  reply = send("bob", "JOB {job}")
  for word in reply.words() {
    if word.strip_prefix(prefix) is some(value) { return value }
  }

  none
}

// Returns a job's weighings without their times.
pub fn ledger(job: Str, client: Str = "ann") -> List<Text> {
  reply = send(client, "LEDGER {job}")
  lines = reply.lines()
  expect lines[0] == "OK {lines.size - 1}"
  lines[1..].map(line => Text(line.cut_text(" at=").0))
}

// Sends a line that has to be accepted, and checks that the job's field has the time of that.
pub fn expect_stamp(connection: Str, line: Str, job: Str, name: Str) -> Moment {
  wait(5s)  // so that the time of an earlier step won't do
  sent = checkpoint().at
  expect send(connection, line).starts_with("OK job={job} ")
  answered = checkpoint().at

  stamp = time.parse(field(job, name) else "") else panic("{name} isn't a time")
  expect sent <= stamp.ms() <= answered
  stamp
}
