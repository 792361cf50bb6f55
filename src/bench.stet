// The scales that are connected and the sessions that are open. None of this is saved, since each
// lasts only as long as its connection.
//
// All connections edit one Bench in place, where a panic would end the server.
must not panic

import tasks
import ./pairing { Pairing, Reading }
import ./refusal { Refusal }
import ./values { JobId, ScaleName, TareNumber }

pub shared port Workshop = Bench {
  scale_uses,
  pairing_of,
  connect_scale,
  disconnect_scale,
  open_session,
  close_session,
  pair,
  wanted_tare,
  request_tare,
  confirm_tare,
  accept_reading,
}

const scale_changed = tasks.Notify.new()

// This is woken whenever a scale's pairing changes.
pub fn news_of(scale: ScaleName) -> tasks.Notify { scale_changed.derive_from_text(Str(scale)) }

pub type ScaleUse = free | serving(JobId)
type Session = unpaired | paired(Pairing)

// A job has at most one session, so a session goes by its job's id.
pub type Bench { scales: Map<ScaleName, ScaleUse> = Map(), sessions: Map<JobId, Session> = Map() }
  // A session is only ever paired with a connected scale, and that scale serves no other session.
  claim every job, session in @sessions {
    if session is :paired(pairing) { @scales.get(pairing.scale) == some(:serving(job)) }
  }
  // A scale is never kept busy by a session that has ended, or that isn't using it.
  claim every scale, use in @scales {
    if use is :serving(job) {
      @sessions.get(job) is some(:paired(it)) and it.scale == scale
    }
  }

pub fn Bench.new() -> Bench { Bench {} }

pub fn Bench.scale_uses(self) -> List<(ScaleName, ScaleUse)> {
  @scales.map((scale, use) => (scale, use))
}

pub fn Bench.pairing_of(self, job: JobId) -> Pairing? {
  if @sessions.get(job) is some(:paired(pairing)) { pairing } else { none }
}

// ## Scales

pub fn Bench.connect_scale(edit self, scale: ScaleName) fails Refusal {
  if @scales.has(scale) { fail Refusal.already_connected }
  @scales[scale] = :free
}

pub fn Bench.disconnect_scale(edit self, scale: ScaleName) {
  if @scales.swap_remove(scale) is some(:serving(job)) { @sessions[job] = :unpaired }
  news_of(scale).wake_all()
}

// ## Sessions

pub fn Bench.open_session(edit self, job: JobId) fails Refusal {
  if @sessions.has(job) { fail Refusal.job_busy }
  @sessions[job] = :unpaired
}

pub fn Bench.close_session(edit self, job: JobId) {
  some(:paired(pairing)) = @sessions.swap_remove(job) else return
  @scales[pairing.scale] = :free
  news_of(pairing.scale).wake_all()
}

pub fn Bench.pair(edit self, job: JobId, scale: ScaleName) -> Pairing fails Refusal {
  session = @sessions.get(job) else fail Refusal.no_session
  if session is :paired(_) { fail Refusal.already_paired }
  use = @scales.get(scale) else fail Refusal.scale_offline
  if use is not :free { fail Refusal.scale_busy }

  @scales[scale] = :serving(job)
  @sessions[job] = :paired(Pairing(scale))
  Pairing(scale)
}

// ## Tares and readings

// The number of the current tare, if the scale's session has asked for one.
pub fn Bench.wanted_tare(self, scale: ScaleName) -> TareNumber? {
  (try @pairing_of(try @job_served_by(scale))).tare.number()
}

fn Bench.job_served_by(self, scale: ScaleName) -> JobId? {
  if @scales.get(scale) is some(:serving(job)) { job } else { none }
}

pub fn Bench.request_tare(edit self, job: JobId, number: TareNumber) -> Pairing fails Refusal {
  var pairing = @pairing_of(job) else fail Refusal.not_paired
  pairing.request_tare(number)
  @sessions[job] = :paired(pairing)
  news_of(pairing.scale).wake_all()
  pairing
}

pub fn Bench.confirm_tare(edit self, scale: ScaleName, number: TareNumber) fails Refusal {
  @edit_pairing_with(scale, pairing => pairing.confirm_tare(number))
}

pub fn Bench.accept_reading(edit self, scale: ScaleName, reading: Reading) fails Refusal {
  @edit_pairing_with(scale, pairing => pairing.accept(reading))
}

// A scale never names a session. What it sends goes to the one that it's serving.
inline fn Bench.edit_pairing_with(
  edit self,
  scale: ScaleName,
  make_edit: fn(edit Pairing) fails Refusal,
) {
  job = @job_served_by(scale) else fail Refusal.not_paired
  var pairing = @pairing_of(job) else panic("a busy scale's session is paired with it")
  make_edit(edit pairing)
  @sessions[job] = :paired(pairing)
  news_of(scale).wake_all()
}
