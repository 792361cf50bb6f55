// The scales that are connected and the sessions that are open. None of this is saved, since each
// lasts only as long as its connection.
//
// All connections edit one Bench in place, where a panic would end the server.
must not panic

part bench_proofs

import tasks
import ./pairing { is_earlier_tare, is_near, Pairing, Reading, Weighing }
import ./refusal { Refusal }
import ./values { JobId, Name, ScaleName, TareNumber, Weight }

pub shared port Workshop = Bench {
  scale_uses,
  pairing_of,
  connect_scale,
  disconnect_scale,
  open_session,
  close_session,
  pair,
  wanted_tare,
  request_tare,
  confirm_tare,
  accept_reading,
  withdraw_reading,
  await_scale,
  is_awaited,
  mark_caught_up,
  caught_up_pairing,
}

const scale_changed = tasks.Notify.new()

// This is woken whenever a scale's pairing changes, or a wait for its lines begins or ends.
pub fn news_of(scale: ScaleName) -> tasks.Notify { scale_changed.derive_from_text(Str(scale)) }

pub type ScaleUse = free | serving(JobId)
type Session = unpaired | paired(Pairing)

// A job has at most one session, so a session goes by its job's id.
pub type Bench {
  scales: Map<ScaleName, ScaleUse> = Map(),
  sessions: Map<JobId, Session> = Map(),
  awaited: Set<ScaleName> = Set(),  // The scales that have yet to catch up since a RECORD began.
}
  // A session is only ever paired with a connected scale, and that scale serves no other session.
  claim every job, session in @sessions {
    if session is :paired(pairing) { @scales.get(pairing.scale) == some(:serving(job)) }
  }
  // A scale is never kept busy by a session that has ended, or that isn't using it.
  claim every scale, use in @scales {
    if use is :serving(job) {
      @sessions.get(job) is some(:paired(it)) and it.scale == scale
    }
  }

pub fn Bench.new() -> Bench { Bench {} }

pub fn Bench.scale_uses(self) -> List<(ScaleName, ScaleUse)> {
  @scales.map((scale, use) => (scale, use))
}

pub fn Bench.pairing_of(self, job: JobId) -> Pairing? {
  claim every pairing: Pairing {
    (result == some(pairing)) == (@sessions.get(job) == some(:paired(pairing)))
  }

  if @sessions.get(job) is some(:paired(pairing)) { pairing } else { none }
}

spec fn Bench.is_using(self, job: JobId, scale: ScaleName) -> Bool {
  @sessions.get(job) is some(:paired(pairing)) and pairing.scale == scale
}

// Says that every session but this job's is as it was before.
spec fn Bench.keeps_others(self, before: Bench, job: JobId) -> Bool {
  every other: JobId {
    other == job or @sessions.get(other) == before.sessions.get(other)
  }
}

// Says that no session has opened or closed.
spec fn Bench.has_same_sessions(self, before: Bench) -> Bool {
  every job: JobId { @sessions.has(job) == before.sessions.has(job) }
}

// Says that every scale but this one is as it was before.
spec fn Bench.keeps_other_scales(self, before: Bench, scale: ScaleName) -> Bool {
  every other: ScaleName {
    other == scale or @scales.get(other) == before.scales.get(other)
  }
}

// The pairing of the session that this scale is serving, if any.
spec fn Bench.pairing_on(self, scale: ScaleName) -> Pairing? {
  if @scales.get(scale) is some(:serving(job)) and @sessions.get(job) is some(:paired(pairing)) {
    pairing
  } else {
    none
  }
}

// However the bench is used, two clerks are never weighing on one scale.
pub proof fn no_scale_is_shared(bench: Bench, first: JobId, second: JobId) {
  claim if bench.pairing_of(first) is some(a) and bench.pairing_of(second) is some(b) {
    first == second or a.scale != b.scale
  }
}

// ## Scales

pub fn Bench.connect_scale(edit self, scale: ScaleName) fails Refusal {
  // A scale that connects is free, and no session gets its old pairing back.
  claim succeeds == not (old @scales).has(scale)
  claim if succeeds { @scales.get(scale) == some(:free) }
  claim identical(@sessions, old @sessions)
  claim @keeps_other_scales(old self, scale)
  claim if fails { identical(self, old self) }

  if @scales.has(scale) { fail Refusal.already_connected }
  @scales[scale] = :free
}

pub fn Bench.disconnect_scale(edit self, scale: ScaleName) {
  // The scale's session loses its pairing, with its tare and its reading. No other is affected.
  claim not @scales.has(scale)
  claim every job: JobId {
    @pairing_of(job)
      == if (old self).is_using(job, scale) { none } else { (old self).pairing_of(job) }
  }

  // The session itself stays open, and the other scales stay connected.
  claim @has_same_sessions(old self)
  claim @keeps_other_scales(old self, scale)

  if @scales.swap_remove(scale) is some(:serving(job)) { @sessions[job] = :unpaired }
  @awaited.swap_remove(scale)
  news_of(scale).wake_all()
}

// ## Sessions

pub fn Bench.open_session(edit self, job: JobId) fails Refusal {
  claim succeeds == not (old @sessions).has(job)
  claim if succeeds { @sessions.get(job) == some(:unpaired) } else { identical(self, old self) }
  claim every other: JobId { @pairing_of(other) == (old self).pairing_of(other) }
  claim @keeps_others(old self, job)

  if @sessions.has(job) { fail Refusal.job_busy }
  @sessions[job] = :unpaired
}

pub fn Bench.close_session(edit self, job: JobId) {
  claim not @sessions.has(job)
  claim if (old self).pairing_of(job) is some(pairing) { @scales.get(pairing.scale) == some(:free) }
  claim @keeps_others(old self, job)

  some(:paired(pairing)) = @sessions.swap_remove(job) else return
  @scales[pairing.scale] = :free
  news_of(pairing.scale).wake_all()
}

pub fn Bench.pair(edit self, job: JobId, scale: ScaleName) -> Pairing fails Refusal {
  // An unpaired session can have any free scale, and starts on it with no tare.
  claim succeeds
    == ((old @sessions).get(job) == some(:unpaired) and (old @scales).get(scale) == some(:free))
  claim if succeeds {
    @pairing_of(job) == some(result) and result.scale == scale and result.tare is :untared
  }

  claim @keeps_others(old self, job)
  claim if fails { identical(self, old self) }

  session = @sessions.get(job) else fail Refusal.no_session
  if session is :paired(_) { fail Refusal.already_paired }
  use = @scales.get(scale) else fail Refusal.scale_offline
  if use is not :free { fail Refusal.scale_busy }

  @scales[scale] = :serving(job)
  @sessions[job] = :paired(Pairing(scale))
  Pairing(scale)
}

// ## Tares and readings

// The number of the current tare, if the scale's session has asked for one.
pub fn Bench.wanted_tare(self, scale: ScaleName) -> TareNumber? {
  claim result == match @pairing_on(scale)?.tare {
    some(:requested(number)) | some(:confirmed(number)) => some(number)
    some(:untared) | none => none
  }

  (try @pairing_of(try @job_served_by(scale))).tare.number()
}

fn Bench.job_served_by(self, scale: ScaleName) -> JobId? {
  if @scales.get(scale) is some(:serving(job)) { job } else { none }
}

pub fn Bench.request_tare(edit self, job: JobId, number: TareNumber) -> Pairing fails Refusal {
  // A new tare discards the session's reading, and has yet to be confirmed.
  claim succeeds == ((old self).pairing_of(job) is not none)
  claim if succeeds {
    @pairing_of(job) == some(result)
      and (old self).is_using(job, result.scale)
      and result.tare == :requested(number)
      and result.latest is :nothing
  }

  claim @keeps_others(old self, job)
  claim if fails { identical(self, old self) }

  var pairing = @pairing_of(job) else fail Refusal.not_paired
  pairing.request_tare(number)
  @sessions[job] = :paired(pairing)
  news_of(pairing.scale).wake_all()
  pairing
}

pub fn Bench.confirm_tare(edit self, scale: ScaleName, number: TareNumber) fails Refusal {
  // A scale's confirmation is accepted exactly when it names its session's current tare.
  claim succeeds
    == ((old self).pairing_on(scale) is some(was)
      and (was.tare == :requested(number) or was.tare == :confirmed(number)))
  claim if fails { identical(self, old self) }
  claim @has_same_sessions(old self)

  // A scale can confirm only its own session's current tare, and that brings no reading back.
  claim every job: JobId {
    if succeeds and (old self).is_using(job, scale) {
      (old self).pairing_of(job) is some(was)
        and @pairing_of(job) is some(now)
        and (was.tare == :requested(number) or was.tare == :confirmed(number))
        and now.tare == :confirmed(number)
        and now.scale == scale
        and now.latest == was.latest
        and now.steady == was.steady
    } else {
      @pairing_of(job) == (old self).pairing_of(job)
    }
  }

  @edit_pairing_with(scale, pairing => pairing.confirm_tare(number))
}

pub fn Bench.accept_reading(edit self, scale: ScaleName, reading: Reading) fails Refusal {
  // A scale's reading is accepted exactly when it follows its session's confirmed tare, and is
  // numbered higher than the one before it.
  claim succeeds
    == ((old self).pairing_on(scale) is some(was)
      and was.tare == :confirmed(reading.tare)
      and was.latest.is_before(reading.number))

  // Any other reading under that tare is refused as out of order.
  claim if (old self).pairing_on(scale)?.tare == some(:confirmed(reading.tare)) {
    succeeds or fails Refusal.out_of_order
  }

  claim if fails { identical(self, old self) }
  claim @has_same_sessions(old self)

  // A reading reaches only the session that's paired with the scale that sent it, and only if it
  // follows that session's confirmed tare.
  claim every job: JobId {
    if succeeds and (old self).is_using(job, scale) {
      (old self).pairing_of(job) is some(was)
        and @pairing_of(job) is some(now)
        and was.tare == :confirmed(reading.tare)
        and now.scale == scale
        and now.latest == :standing(reading)
        and now.steady == reading.steady_after(was.steady)
    } else {
      @pairing_of(job) == (old self).pairing_of(job)
    }
  }

  @edit_pairing_with(scale, pairing => pairing.accept(reading))
}

pub fn Bench.withdraw_reading(edit self, scale: ScaleName) {
  // The scale's own session loses its reading, if it has one, and keeps its scale and its tare. No
  // other session is affected.
  claim every job: JobId {
    if (old self).pairing_of(job) is some(was)
        and was.scale == scale
        and was.latest is :standing(reading) {
      @pairing_of(job) is some(now)
        and now.scale == scale
        and now.tare == was.tare
        and now.latest == :withdrawn(reading.tare, reading.number)
    } else {
      @pairing_of(job) == (old self).pairing_of(job)
    }
  }

  claim @has_same_sessions(old self)

  // A free scale has no reading to withdraw.
  @edit_pairing_with(scale, pairing => pairing.withdraw()) catch _ {}
}

// A scale never names a session. What it sends goes to the one that it's serving.
inline fn Bench.edit_pairing_with(
  edit self,
  scale: ScaleName,
  make_edit: fn(edit Pairing) fails Refusal,
) {
  job = @job_served_by(scale) else fail Refusal.not_paired
  var pairing = @pairing_of(job) else panic("a busy scale's session is paired with it")
  make_edit(edit pairing)
  @sessions[job] = :paired(pairing)
  news_of(scale).wake_all()
}

// ## Catching up
//
// Only a scale's own task can tell whether any of its lines are waiting to be run. So a RECORD
// marks the scale as awaited, and that task takes the mark off once there are none.

pub fn Bench.await_scale(edit self, job: JobId) -> ScaleName fails Refusal {
  claim succeeds == ((old self).pairing_of(job) is not none)
  claim if succeeds { @is_using(job, result) and @is_awaited(result) }
  claim identical(self, Bench { ..old self, awaited: @awaited })

  pairing = @pairing_of(job) else fail Refusal.not_paired
  @awaited.add(pairing.scale)
  news_of(pairing.scale).wake_all()
  pairing.scale
}

pub fn Bench.is_awaited(self, scale: ScaleName) -> Bool { @awaited.has(scale) }

pub fn Bench.mark_caught_up(edit self, scale: ScaleName) {
  // A scale ends the wait for itself, and for no other.
  claim every other: ScaleName {
    @is_awaited(other) == (other != scale and (old self).is_awaited(other))
  }

  claim identical(self, Bench { ..old self, awaited: @awaited })

  @awaited.swap_remove(scale)
  news_of(scale).wake_all()
}

// The pairing that a RECORD takes its weight from.
pub fn Bench.caught_up_pairing(self, job: JobId) -> Pairing fails Refusal {
  claim match @pairing_of(job) {
    none => fails Refusal.not_paired
    some(pairing) => if @is_awaited(pairing.scale) {
      fails Refusal.scale_behind
    } else {
      succeeds and result == pairing
    }
  }

  pairing = @pairing_of(job) else fail Refusal.not_paired
  if @is_awaited(pairing.scale) { fail Refusal.scale_behind }
  pairing
}
