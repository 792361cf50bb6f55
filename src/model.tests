// Runs the real server through long random days, and compares each reply with a plain model that's
// written from SPEC.md and NOTES.md. The model keeps everything that the scales send, even what's
// refused, and searches that history whenever a clerk tries to record a weight.
import random
import server/scenarios
import ./main { reconnect, restart_workshop, send, with_workshop }

with scenarios

const clerks: List<Text> = ["ann", "bob"]
const scales: List<Text> = ["left", "right"]
const goldsmiths: List<Text> = ["gil", "guy", "zoe"]
const tolerances_mg: List<Int> = [0, 50, 9_949]

// The gaps between these are just within each tolerance, and just over it.
const weights_mg: List<Int> = [0, 9_949, 9_950, 10_000]

data Reading { tare: Int, number: Int, mg: Int, is_stable: Bool }

type Message = tared(tare: Int) | reading(Reading) | overload(tare: Int)

data Session {
  job: Text,
  goldsmith: Text,
  scale: Text? = none,
  tare: Int? = none,
  history_at_tare: Size = 0,
}

data Weighing { clerk: Text, scale: Text, reading: Reading, tolerance_mg: Int }

data Job { goldsmith: Text, issued: Weighing, returned: Weighing? = none, is_signed: Bool = false }

data Model {
  sessions: Map<Text, Session> = Map(),  // by clerk
  jobs: Map<Text, Job> = Map(),
  history: List<(Text, Message)> = [],
  tares: Int = 0,
  tolerance_mg: Int = 50,
}

fn grams(mg: Int) -> Text {
  "{if mg < 0 { "-" } else { "" }}{mg.abs() / 1000}.{(mg.abs() % 1000).zero_pad(3)}"
}

fn Job.status(self) -> Text {
  back = @returned else return "issued"
  is_excess = (@issued.reading.mg - back.reading.mg).abs() > back.tolerance_mg
  if is_excess and not @is_signed { "held" } else { "closed" }
}

// The reply to JOB, without its times.
fn Job.description(self, id: Str) -> Text {
  var text = "OK job={id} status={@status()} goldsmith={@goldsmith}"
  text.add(" issued={grams(@issued.reading.mg)}")
  if @returned is some(back) {
    text.add(" returned={grams(back.reading.mg)}")
    text.add(" loss={grams(@issued.reading.mg - back.reading.mg)}")
    text.add(" tolerance={grams(back.tolerance_mg)}")
  }

  if @is_signed { text.add(" signed_by=sue") }
  text.add(@issued.description("issue"))
  if @returned is some(back) { text.add(back.description("return")) }
  text
}

fn Weighing.description(self, label: Str) -> Text {
  " {label}_scale={@scale} {label}_tare={@reading.tare} {label}_reading={@reading.number}"
    + " {label}_clerk={@clerk}"
}

// The first of the highest-numbered readings since the tare was confirmed, unless a malformed or
// out-of-order one has come after it.
fn Model.latest_reading(self, session: Session) -> Reading? {
  var is_confirmed = false, highest = -1, latest: Reading? = none
  for (sender, message) in @history[session.history_at_tare..] {
    if some(sender) != session.scale { continue }
    match message {
      :tared(tare) => if some(tare) == session.tare { is_confirmed = true }
      :reading(reading) => if is_confirmed and some(reading.tare) == session.tare {
        latest = if reading.number > highest { reading } else { none }
        highest = max(highest, reading.number)
      }
      :overload(_) => latest = none
    }
  }

  latest
}

// Sends a line, and returns its reply without the lines that the server sent unasked.
fn reply_to(client: Str, line: Str) -> Text {
  heard = send(client, line)
  replies = heard.lines().filter(it => it.starts_with("OK") or it.starts_with("ERR"))
  expect replies.size == 1
  replies[0]
}

// Checks that the server accepts the line exactly if the model allows it, and returns which.
fn attempt(client: Str, line: Str, is_allowed: Bool) -> Bool {
  expect (line, reply_to(client, line).starts_with("OK")) == (line, is_allowed)
  is_allowed
}

// Checks all that the server says of a job, apart from its times.
fn Model.compare(self, id: Str) {
  shown = reply_to("sue", "JOB {id}").words().filter(word => not word.contains("_at=")).join(" ")
  expect shown == @jobs[id].description(id)
}

fn Model.open(edit self, clerk: Str, job: Str, goldsmith: Str) {
  (purpose, wrong_purpose) = if @jobs.has(job) {
    ("return", "issue {goldsmith}")
  } else {
    ("issue {goldsmith}", "return")
  }

  _ = attempt(clerk, "OPEN {job} {wrong_purpose}", false)

  is_allowed = @jobs.get(job)?.returned is none and not @sessions.any((_, it) => it.job == job)
  if attempt(clerk, "OPEN {job} {purpose}", is_allowed) {
    @sessions[clerk] = Session { job, goldsmith }
  }
}

fn Model.pair(edit self, clerk: Str, scale: Str) {
  is_free = not @sessions.any((_, it) => it.scale == some(scale))
  if attempt(clerk, "PAIR {scale}", is_free and @sessions[clerk].scale is none) {
    @sessions[clerk].scale = scale
  }
}

fn Model.tare(edit self, clerk: Str) {
  if not attempt(clerk, "TARE", @sessions[clerk].scale is not none) { return }
  @tares += 1
  @sessions[clerk].tare = @tares
  @sessions[clerk].history_at_tare = @history.size
}

fn Model.send_from(edit self, scale: Str, message: Message) {
  session = @sessions.values().filter(it => it.scale == some(scale)).pop()
  before = if session is some(it) { @latest_reading(it) } else { none }
  @history.push((scale, message))
  _ = match message {
    :tared(tare) => attempt(scale, "TARED {tare}", session?.tare == some(tare))
    :reading(it) => {
      motion = if it.is_stable { "stable" } else { "settling" }
      is_latest =
        session is some(served) and @latest_reading(served) == some(it) and before != some(it)
      attempt(scale, "READING {it.tare} {it.number} {grams(it.mg)} {motion}", is_latest)
    }
    :overload(tare) => attempt(scale, "READING {tare} {@history.size} OL settling", false)
  }
}

fn Model.record(edit self, clerk: Str, mg: Int) {
  session = @sessions[clerk]
  is_return = @jobs.has(session.job)
  latest = @latest_reading(session)
  counts = latest is some(it) and it.is_stable and it.mg == mg
  if not attempt(clerk, "RECORD {grams(mg)}", counts and (is_return or mg > 0)) { return }

  weighing = Weighing {
    clerk,
    scale: session.scale else panic("a reading comes from a scale"),
    reading: latest else panic("a weight comes from a reading"),
    tolerance_mg: @tolerance_mg,
  }

  if is_return {
    @jobs[session.job].returned = weighing
  } else {
    @jobs[session.job] = Job { goldsmith: session.goldsmith, issued: weighing }
  }

  @compare(session.job)
  _ = @sessions.swap_remove(clerk)
}

fn Model.drop_scale(edit self, scale: Str) {
  reconnect("scale", scale)
  for _, edit session in @sessions {
    if session.scale == some(scale) { session = Session { ..session, scale: none, tare: none } }
  }
}

fn Model.sign_off(edit self, job: Str) {
  is_held = @jobs.get(job) is some(it) and it.status() == "held"
  if attempt("sue", "SIGNOFF {job}", is_held) { @jobs[job].is_signed = true }
}

fn Model.restart(edit self, tolerance_mg: Int) {
  restart_workshop(grams(tolerance_mg))
  @tolerance_mg = tolerance_mg
  @sessions.clear()
}

// Picks a job near the oldest one whose gold hasn't come back, so that clerks often want the same.
fn Model.pick_job(self, edit rng: random.Rng) -> Text {
  var oldest = 1
  while @jobs.get("job-{oldest}")?.returned is not none { oldest += 1 }

  "job-{oldest - 1 + rng.below(3)}"
}

fn Model.take_step(edit self, edit rng: random.Rng) {
  // Otherwise the scales would time out.
  for name in scales { expect reply_to(name, "PING") == "OK" }

  clerk = clerks[rng.below(2)]
  job = @pick_job(edit rng)
  session = @sessions.get(clerk) else return @open(clerk, job, goldsmiths[rng.below(3)])

  // Most messages are the ones that the session needs, or few sessions would get far.
  any_scale = scales[rng.below(2)]
  scale = if rng.below(5) > 0 { session.scale else any_scale } else { any_scale }
  tare = if rng.below(5) > 0 { session.tare else 0 } else { max(@tares + 1 - rng.below(4), 0) }
  mg = weights_mg[rng.below(4)]
  number = @history.size + rng.below(6)
  match rng.below(40) {
    0..=3 => @pair(clerk, scale)
    4..=6 => @tare(clerk)
    7..=14 => @send_from(scale, :tared(tare))
    15 => @send_from(scale, :overload(tare))
    16..=26 =>
      @send_from(scale, :reading(Reading { tare, number, mg, is_stable: rng.below(4) > 0 }))
    27..=32 => @record(clerk, @latest_reading(session)?.mg else mg)
    33..=35 => @record(clerk, mg)
    36..=37 => @sign_off(job)
    38 => @drop_scale(scale)
    else => {
      if rng.below(2) == 0 { reconnect("clerk", clerk) } else { _ = attempt(clerk, "CANCEL", true) }
      _ = @sessions.swap_remove(clerk)
    }
  }
}

test "the server agrees with the model through a long day of power cuts and new tolerances" {
  set_time_limit(120s)
  seed = each(1..=4)
  with_workshop(() => {
    var model = Model {}, rng = random.new(seed)
    for _ in 0..12 {
      for _ in 0..500 { model.take_step(edit rng) }

      model.restart(tolerances_mg[rng.below(tolerances_mg.size)])
      for id, _ in model.jobs { model.compare(id) }
    }

    // A day in which little was recorded would show little.
    expect model.jobs.count((_, job) => job.returned is not none) >= 5
  })
}
