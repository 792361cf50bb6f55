// Runs the real server through long random days, and compares each reply with a plain model that's
// written from SPEC.md and NOTES.md. The model keeps everything that the scales send, even what's
// refused, and searches that history whenever a clerk tries to record a weight.
import random
import server/scenarios
import ./scenes/workshop { ledger, reconnect, restart_workshop, send, with_workshop }

with scenarios

const clerks: List<Text> = ["ann", "bob"]
const scales: List<Text> = ["left", "right"]
const goldsmiths: List<Text> = ["gil", "guy", "zoe"]
const slip_kinds: List<Text> = ["topup", "stones", "part"]
const slip_names: List<Text> = ["a", "b", "c", "d"]
const tolerances_mg: List<Int> = [0, 50, 9_949]

// The gaps between these are just within each tolerance, and just over it.
const weights_mg: List<Int> = [0, 9_949, 9_950, 10_000]

data Reading { tare: Int, number: Int, mg: Int, is_stable: Bool }

// A scale can't have any of these accepted, and none is a well-formed READING or TARED. Each # is
// a tare's number.
const bad_lines: List<Text> = [
  "READING # 9 OL settling",
  "TARED #READING # 9 20 stable",
  "PING READING # 9 20 stable",
  "TARED",
  "JOB job-1",
  "RECORD 1",
]

type Message = tared(tare: Int) | reading(Reading) | bad_line(Text)

data Session {
  job: Text,
  kind: Text,
  name: Text,  // This is the goldsmith's for an issue, the slip's for a slip, and otherwise empty.
  scale: Text? = none,
  tare: Int? = none,
  history_at_tare: Size = 0,
}

data Weighing {
  kind: Text,
  name: Text,
  clerk: Text,
  scale: Text,
  reading: Reading,
  tolerance_mg: Int,
}

data Job { weighings: List<Weighing> = [], is_signed: Bool = false }

data Model {
  sessions: Map<Text, Session> = Map(),  // by clerk
  jobs: Map<Text, Job> = Map(),
  history: List<(Text, Message)> = [],
  tares: Int = 0,
  tolerance_mg: Int = 50,
  fallbacks: Int = 0,  // how many weights were recorded while the scale was settling
}

fn grams(mg: Int) -> Text {
  "{if mg < 0 { "-" } else { "" }}{mg.abs() / 1000}.{(mg.abs() % 1000).zero_pad(3)}"
}

fn Job.goldsmith(self) -> Text { @weighings[0].name }

fn Job.returned(self) -> Weighing? { @weighings.filter(it => it.kind == "return").pop() }

fn Job.has_slip(self, name: Str) -> Bool {
  @weighings.any(it => slip_kinds.has(it.kind) and it.name == name)
}

fn Job.total(self, kinds: [Str]) -> Int {
  @weighings.filter(it => kinds.has(it.kind)).sum(it => it.reading.mg)
}

fn Job.missing_mg(self) -> Int {
  @total(["issue", "topup", "stones"]) - @total(["part", "return"])
}

fn Job.status(self) -> Text {
  back = @returned() else return "issued"
  if @missing_mg().abs() > back.tolerance_mg and not @is_signed { "held" } else { "closed" }
}

// The reply to JOB, without its times.
fn Job.description(self, id: Str) -> Text {
  var text = "OK job={id} status={@status()} goldsmith={@goldsmith()}"
  text.add(" issued={grams(@total(["issue", "topup"]))}")
  if @weighings.any(it => it.kind == "stones") { text.add(" stones={grams(@total(["stones"]))}") }
  if @weighings.any(it => it.kind is "part" | "return") {
    text.add(" returned={grams(@total(["part", "return"]))}")
  }

  if @status() == "issued" and @weighings.size > 1 { text.add(" out={grams(@missing_mg())}") }
  if @returned() is some(back) {
    text.add(" loss={grams(@missing_mg())} tolerance={grams(back.tolerance_mg)}")
  }

  if @is_signed { text.add(" signed_by=sue") }
  text.add(@weighings[0].description("issue"))
  if @returned() is some(back) { text.add(back.description("return")) }
  text
}

// A line of LEDGER's reply, without its time.
fn Weighing.row(self) -> Text {
  slip = if slip_kinds.has(@kind) { " slip={@name}" } else { "" }
  "kind={@kind}{slip} grams={grams(@reading.mg)} scale={@scale} tare={@reading.tare}"
    + " reading={@reading.number} clerk={@clerk}"
}

fn Weighing.description(self, label: Str) -> Text {
  " {label}_scale={@scale} {label}_tare={@reading.tare} {label}_reading={@reading.number}"
    + " {label}_clerk={@clerk}"
}

// The readings that were accepted since the tare was confirmed, and since the last refused line
// that wasn't delayed.
fn Model.standing_readings(self, session: Session) -> List<Reading> {
  current = session.tare else return []
  var is_confirmed = false, highest = -1, readings = List<Reading>()
  for (sender, message) in @history[session.history_at_tare..] {
    if some(sender) != session.scale { continue }
    match message {
      :tared(tare) if tare == current => is_confirmed = true
      :reading(it) if is_confirmed and it.tare == current and it.number > highest => {
        readings.push(it)
        highest = it.number
      }
      :tared(tare) if 1 <= tare < current => {}
      :reading(it) if 1 <= it.tare < current => {}
      else => readings.clear()
    }
  }

  readings
}

fn Model.latest_reading(self, session: Session) -> Reading? { @standing_readings(session).pop() }

// The last stable reading, so long as every reading since is within 2 mg of it.
fn Model.recordable_reading(self, session: Session) -> Reading? {
  readings = @standing_readings(session)
  at = try readings.find_last_where(it => it.is_stable)
  stable = readings[at]
  if readings[at..].all(it => stable.mg - 2 <= it.mg <= stable.mg + 2) { stable } else { none }
}

// Sends a line, and returns its reply without the lines that the server sent unasked.
fn reply_to(client: Str, line: Str) -> Text {
  heard = send(client, line)
  replies = heard.lines().filter(it => it.starts_with("OK") or it.starts_with("ERR"))
  expect replies.size == 1
  replies[0]
}

// Checks that the server accepts the line exactly if the model allows it, and returns which.
fn attempt(client: Str, line: Str, is_allowed: Bool) -> Bool {
  expect (line, reply_to(client, line).starts_with("OK")) == (line, is_allowed)
  is_allowed
}

// Checks all that the server says of a job and its goldsmith, apart from times.
fn Model.compare(self, id: Str) {
  job = @jobs[id]
  shown = reply_to("sue", "JOB {id}").words().filter(word => not word.contains("_at=")).join(" ")
  expect shown == job.description(id)
  expect ledger(id, client: "sue") == job.weighings.map(it => it.row())
  expect reply_to("sue", "BALANCE {job.goldsmith()}") == @balance(job.goldsmith())
}

fn Model.balance(self, goldsmith: Str) -> Text {
  var text = "OK goldsmith={goldsmith}"
  for (status, count, total) in [
    ("issued", "jobs_out", "out"),
    ("held", "jobs_held", "held_loss"),
    ("closed", "jobs_closed", "closed_loss"),
  ] {
    jobs = @jobs.values().filter(it => it.goldsmith() == goldsmith and it.status() == status)
    text.add(" {count}={jobs.size} {total}={grams(jobs.sum(it => it.missing_mg()))}")
  }

  text
}

// The reply to OPEN, for a clerk who has no session. No job here gets near 100 slips.
fn Model.reply_to_open(self, session: Session) -> Text {
  if @jobs.get(session.job) is some(job) {
    if session.kind == "issue" { return "ERR already_issued" }
    if job.returned() is not none { return "ERR already_returned" }
    if job.has_slip(session.name) { return "ERR slip_used" }
  } else if session.kind != "issue" {
    return "ERR unknown_job"
  }

  if @sessions.any((_, it) => it.job == session.job) { "ERR job_busy" } else { "OK" }
}

fn Model.open(edit self, clerk: Str, session: Session) {
  reply = reply_to(clerk, "OPEN {session.job} {session.kind} {session.name}")
  expect (session, reply) == (session, @reply_to_open(session))
  if reply == "OK" { @sessions[clerk] = session }
}

fn Model.pair(edit self, clerk: Str, scale: Str) {
  is_free = not @sessions.any((_, it) => it.scale == some(scale))
  if attempt(clerk, "PAIR {scale}", is_free and @sessions[clerk].scale is none) {
    @sessions[clerk].scale = scale
  }
}

fn Model.tare(edit self, clerk: Str) {
  if not attempt(clerk, "TARE", @sessions[clerk].scale is not none) { return }
  @tares += 1
  @sessions[clerk].tare = @tares
  @sessions[clerk].history_at_tare = @history.size
}

fn Model.send_from(edit self, scale: Str, message: Message) {
  session = @sessions.values().filter(it => it.scale == some(scale)).pop()
  before = if session is some(it) { @latest_reading(it) } else { none }
  @history.push((scale, message))
  _ = match message {
    :tared(tare) => attempt(scale, "TARED {tare}", session?.tare == some(tare))
    :reading(it) => {
      motion = if it.is_stable { "stable" } else { "settling" }
      is_latest =
        session is some(served) and @latest_reading(served) == some(it) and before != some(it)
      attempt(scale, "READING {it.tare} {it.number} {grams(it.mg)} {motion}", is_latest)
    }
    :bad_line(line) => attempt(scale, line, false)
  }
}

fn Model.record(edit self, clerk: Str, mg: Int) {
  session = @sessions[clerk]
  reading = @recordable_reading(session)
  counts = reading?.mg == some(mg)
  fits = match session.kind {
    "return" => mg >= 0
    "part" => 0 < mg <= @jobs[session.job].missing_mg()
    else => mg > 0
  }

  if not attempt(clerk, "RECORD {grams(mg)}", counts and fits) { return }

  weighing = Weighing {
    kind: session.kind,
    name: session.name,
    clerk,
    scale: session.scale else panic("a reading comes from a scale"),
    reading: reading else panic("a weight comes from a reading"),
    tolerance_mg: @tolerance_mg,
  }

  if reading != @latest_reading(session) { @fallbacks += 1 }
  @jobs.get_or_insert(session.job, Job {}).weighings.push(weighing)
  @compare(session.job)
  _ = @sessions.swap_remove(clerk)
}

fn Model.drop_scale(edit self, scale: Str) {
  reconnect("scale", scale)
  for _, edit session in @sessions {
    if session.scale == some(scale) { session = Session { ..session, scale: none, tare: none } }
  }
}

fn Model.sign_off(edit self, job: Str) {
  is_held = @jobs.get(job) is some(it) and it.status() == "held"
  if attempt("sue", "SIGNOFF {job}", is_held) { @jobs[job].is_signed = true }
}

fn Model.restart(edit self, tolerance_mg: Int) {
  restart_workshop(grams(tolerance_mg))
  @tolerance_mg = tolerance_mg
  @sessions.clear()
}

// Picks a job near the oldest one whose gold hasn't come back, so that clerks often want the same.
fn Model.pick_job(self, edit rng: random.Rng) -> Text {
  var oldest = 1
  while @jobs.get("job-{oldest}")?.returned() is not none { oldest += 1 }

  "job-{oldest - 1 + rng.below(3)}"
}

fn pick_session(job: Str, edit rng: random.Rng) -> Session {
  match rng.below(6) {
    0..=1 => Session { job, kind: "issue", name: goldsmiths[rng.below(3)] }
    2..=4 => Session { job, kind: slip_kinds[rng.below(3)], name: slip_names[rng.below(4)] }
    else => Session { job, kind: "return", name: "" }
  }
}

// Slips make a job's total uneven, so a tray often has about as much as is still out.
fn Model.pick_mg(self, job: Str, edit rng: random.Rng) -> Int {
  if @jobs.get(job) is some(it) and rng.below(2) == 0 {
    gaps = [0, 1, @tolerance_mg, @tolerance_mg + 1]
    return (it.missing_mg() + gaps[rng.below(4)] * [1, -1][rng.below(2)]).abs()
  }

  weights_mg[rng.below(4)]
}

// The weight of the last stable reading that the scale sent, whatever has become of it since.
fn Model.last_stable_mg(self, scale: Str) -> Int? {
  for (sender, message) in reverse @history {
    if sender == scale and message is :reading(it) and it.is_stable { return it.mg }
  }

  none
}

// Sends a few readings that are up to 3 mg from this weight, and mostly settling.
fn Model.flicker(edit self, scale: Str, tare: Int, around_mg: Int, edit rng: random.Rng) {
  for _ in 0..=rng.below(3) {
    mg = around_mg + rng.below(7) - 3
    number = @history.size + 5
    @send_from(scale, :reading(Reading { tare, number, mg, is_stable: rng.below(8) == 0 }))
  }
}

fn Model.take_step(edit self, edit rng: random.Rng) {
  // Otherwise the scales would time out.
  for name in scales { expect reply_to(name, "PING") == "OK" }

  clerk = clerks[rng.below(2)]
  job = @pick_job(edit rng)
  session = @sessions.get(clerk) else return @open(clerk, pick_session(job, edit rng))

  // Most messages are the ones that the session needs, or few sessions would get far.
  any_scale = scales[rng.below(2)]
  scale = if rng.below(5) > 0 { session.scale else any_scale } else { any_scale }
  tare = if rng.below(5) > 0 { session.tare else 0 } else { max(@tares + 1 - rng.below(4), 0) }
  mg = @pick_mg(session.job, edit rng)
  number = @history.size + rng.below(6)
  stable_mg = @last_stable_mg(scale) else mg
  match rng.below(50) {
    0..=3 => @pair(clerk, scale)
    4..=6 => @tare(clerk)
    7..=14 => @send_from(scale, :tared(tare))
    15 => @send_from(scale, :bad_line(bad_lines[rng.below(bad_lines.size)].replace("#", "{tare}")))
    16..=26 =>
      @send_from(scale, :reading(Reading { tare, number, mg, is_stable: rng.below(4) > 0 }))
    27..=32 => @record(clerk, @latest_reading(session)?.mg else mg)
    33..=35 => @record(clerk, mg)
    36..=37 => @sign_off(job)
    38 => @drop_scale(scale)
    39..=41 => @flicker(scale, tare, stable_mg, edit rng)
    42..=44 => {
      @send_from(scale, :reading(Reading { tare, number, mg, is_stable: true }))
      @flicker(scale, tare, mg, edit rng)
      if rng.below(3) > 0 { @record(clerk, mg) }
    }
    45..=48 => @record(clerk, stable_mg)
    else => {
      if rng.below(2) == 0 { reconnect("clerk", clerk) } else { _ = attempt(clerk, "CANCEL", true) }
      _ = @sessions.swap_remove(clerk)
    }
  }
}

test "the server agrees with the model through a long day of power cuts and new tolerances" {
  set_time_limit(120s)
  seed = each(1..=4)
  with_workshop(() => {
    var model = Model {}, rng = random.new(seed)
    for _ in 0..32 {
      for _ in 0..500 { model.take_step(edit rng) }

      model.restart(tolerances_mg[rng.below(tolerances_mg.size)])
      for id, _ in model.jobs { model.compare(id) }
    }

    // A day in which little was recorded would show little.
    expect model.jobs.count((_, job) => job.returned() is not none) >= 5
    expect model.fallbacks >= 5
    for kind in slip_kinds {
      expect model.jobs.any((_, job) => job.returned() is not none and job.total([kind]) > 0)
    }
  })
}
