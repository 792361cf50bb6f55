// Runs the real server through long random days, and compares each reply with a plain model that's
// written from SPEC.md. The model keeps everything that the scales send, even what's refused, and
// searches that history whenever a clerk tries to record a weight.
import random
import server/scenarios
import ./main { reconnect, send, with_workshop }

with scenarios

const clerks: List<Text> = ["ann", "bob"]
const scales: List<Text> = ["left", "right"]
const tolerance_mg = 50

// These are 0.050 g and 0.051 g apart, which is just within the tolerance and just over it.
const weights_mg: List<Int> = [0, 9_949, 9_950, 10_000]

type Message = tared(tare: Int) | reading(tare: Int, number: Int, mg: Int, is_stable: Bool)

data Session { job: Text, scale: Text? = none, tare: Int? = none, history_at_tare: Size = 0 }

data Job { issued_mg: Int, returned_mg: Int? = none, is_signed: Bool = false }

data Model {
  sessions: Map<Text, Session> = Map(),  // by clerk
  jobs: Map<Text, Job> = Map(),
  history: List<(Text, Message)> = [],
  tares: Int = 0,
}

fn grams(mg: Int) -> Text { "{mg / 1000}.{(mg % 1000).zero_pad(3)}" }

fn Job.status(self) -> Text {
  returned = @returned_mg else return "issued"
  if @issued_mg - returned > tolerance_mg and not @is_signed { "held" } else { "closed" }
}

// The weight of the highest-numbered reading since the tare was confirmed, if that's stable.
fn Model.weight_that_counts(self, session: Session) -> Int? {
  var is_confirmed = false, highest = -1, weight: Int? = none
  for (sender, message) in @history[session.history_at_tare..] {
    if some(sender) != session.scale { continue }
    match message {
      :tared(tare) => if some(tare) == session.tare { is_confirmed = true }
      :reading(tare, number, mg, is_stable) => if is_confirmed
          and some(tare) == session.tare
          and number > highest {
        highest = number
        weight = if is_stable { mg } else { none }
      }
    }
  }

  weight
}

// Sends a line, and returns its reply without the lines that the server sent unasked.
fn reply_to(client: Str, line: Str) -> Text {
  heard = send(client, line)
  replies = heard.lines().filter(it => it.starts_with("OK") or it.starts_with("ERR"))
  expect replies.size == 1
  replies[0]
}

// Checks that the server accepts the line exactly if the model allows it, and returns which.
fn attempt(client: Str, line: Str, is_allowed: Bool) -> Bool {
  expect (line, reply_to(client, line).starts_with("OK")) == (line, is_allowed)
  is_allowed
}

fn Model.open(edit self, clerk: Str, job: Str) {
  purpose = if @jobs.has(job) { "return" } else { "issue gil" }
  is_allowed = @jobs.get(job)?.returned_mg is none and not @sessions.any((_, it) => it.job == job)
  if attempt(clerk, "OPEN {job} {purpose}", is_allowed) { @sessions[clerk] = Session { job } }
}

fn Model.pair(edit self, clerk: Str, scale: Str) {
  is_free = not @sessions.any((_, it) => it.scale == some(scale))
  if attempt(clerk, "PAIR {scale}", is_free and @sessions[clerk].scale is none) {
    @sessions[clerk].scale = scale
  }
}

fn Model.tare(edit self, clerk: Str) {
  if not attempt(clerk, "TARE", @sessions[clerk].scale is not none) { return }
  @tares += 1
  @sessions[clerk].tare = @tares
  @sessions[clerk].history_at_tare = @history.size
}

fn Model.send_from(edit self, scale: Str, message: Message) {
  _ = reply_to(scale, match message {
    :tared(tare) => "TARED {tare}"
    :reading(tare, number, mg, is_stable) =>
      "READING {tare} {number} {grams(mg)} {if is_stable { "stable" } else { "settling" }}"
  })

  @history.push((scale, message))
}

fn Model.record(edit self, clerk: Str, mg: Int) {
  session = @sessions[clerk]
  is_return = @jobs.has(session.job)
  counts = @weight_that_counts(session) == some(mg)
  if not attempt(clerk, "RECORD {grams(mg)}", counts and (is_return or mg > 0)) { return }
  if is_return {
    @jobs[session.job].returned_mg = mg
  } else {
    @jobs[session.job] = Job { issued_mg: mg }
  }

  _ = @sessions.swap_remove(clerk)
}

fn Model.drop_scale(edit self, scale: Str) {
  reconnect("scale", scale)
  for clerk in @sessions.keys() {
    session = @sessions[clerk]
    if session.scale == some(scale) { @sessions[clerk] = Session { job: session.job } }
  }
}

fn Model.sign_off(edit self, job: Str) {
  is_held = @jobs.get(job) is some(it) and it.status() == "held"
  if attempt("sue", "SIGNOFF {job}", is_held) { @jobs[job].is_signed = true }
}

// Picks a job near the oldest one whose gold hasn't come back, so that clerks often want the same.
fn Model.pick_job(self, edit rng: random.Rng) -> Text {
  var oldest = 1
  while @jobs.get("job-{oldest}")?.returned_mg is not none { oldest += 1 }

  "job-{oldest - 1 + rng.below(3)}"
}

fn Model.take_step(edit self, edit rng: random.Rng) {
  // Otherwise the scales would time out.
  for name in scales { expect reply_to(name, "PING") == "OK" }

  clerk = clerks[rng.below(2)]
  job = @pick_job(edit rng)
  session = @sessions.get(clerk) else return @open(clerk, job)

  // Most messages are the ones that the session needs, or few sessions would get far.
  any_scale = scales[rng.below(2)]
  scale = if rng.below(5) > 0 { session.scale else any_scale } else { any_scale }
  tare = if rng.below(5) > 0 { session.tare else 0 } else { max(@tares + 1 - rng.below(4), 0) }
  mg = weights_mg[rng.below(4)]
  number = @history.size + rng.below(6)
  match rng.below(40) {
    0..=3 => @pair(clerk, scale)
    4..=6 => @tare(clerk)
    7..=14 => @send_from(scale, :tared(tare))
    15..=26 => @send_from(scale, :reading(tare, number, mg, is_stable: rng.below(4) > 0))
    27..=32 => @record(clerk, @weight_that_counts(session) else mg)
    33..=35 => @record(clerk, mg)
    36..=37 => @sign_off(job)
    38 => @drop_scale(scale)
    else => {
      if rng.below(2) == 0 { reconnect("clerk", clerk) } else { _ = attempt(clerk, "CANCEL", true) }
      _ = @sessions.swap_remove(clerk)
    }
  }
}

test "the server agrees with the model through a long day" {
  set_time_limit(120s)
  seed = each(1..=4)
  with_workshop(() => {
    var model = Model {}, rng = random.new(seed)
    for _ in 0..4000 { model.take_step(edit rng) }

    for id, job in model.jobs {
      reply = reply_to("sue", "JOB {id}")
      expect reply.contains(" status={job.status()} goldsmith=gil issued={grams(job.issued_mg)} ")
      if job.returned_mg is some(mg) { expect reply.contains(" returned={grams(mg)} ") }
    }

    // A day in which little was recorded would show little.
    expect model.jobs.count((_, job) => job.returned_mg is not none) >= 5
  })
}
