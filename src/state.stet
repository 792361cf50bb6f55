// The saved data, and the rules that every change to it has to follow.
import error
import server/rules
import server/saved_state
import server/store
import ./balance { Balance, count_in, mg_in }
import ./identity { Supervisor }
import ./job { Job, Slip, SlipKind, Status }
import ./pairing { Weighing }
import ./refusal { Refusal }
import ./values { JobId, Name, TareNumber, Weight }

// What a session's weight is for. The protocol calls the last one `return`, which is a keyword
// here.
pub type Purpose = issue(goldsmith: Name) | slip(kind: SlipKind, name: Name) | final_return

data JobIndexes { status: store.Index<Text>, goldsmith: store.Index<Text> }

JobIndexes is store.Indexes<JobId, Job> {
  fn add_keys(edit self, _id: JobId, job: Job) {
    @status.add(job.status().name)
    @goldsmith.add(job.goldsmith)
  }
}

pub type State {
  jobs: store.Table<JobId, Job, store.InMemory, JobIndexes> = store.Table(),
  // This is saved so that a reading from before a restart can't match a tare from after it.
  last_tare: Size = 0,
}

pub State is store.Tables

pub const database = saved_state.Database<State>.new()

pub State is saved_state.Stored {
  // This runs after every change, and nothing is saved if a rule is broken.
  fn rules(before: State, after: State, edit tx: saved_state.Tx) {
    records_are_final = tx.keeps_rule(
      "a recorded weight or sign-off is never changed or removed, and no weight follows a return",
      after.jobs.all_changes(before.jobs, (_, was, now) => only_adds_to(was, now)),
    )
    proved require records_are_final

    tares_only_rise =
      tx.keeps_rule("the count of tares never goes back", after.last_tare >= before.last_tare)
    proved require tares_only_rise
  }
}

fn only_adds_to(before: Job?, after: Job?) -> Bool {
  was = before else return true
  now = after else return false
  now.goldsmith == was.goldsmith
    and now.issue_tray == was.issue_tray
    and now.slips.first_items(was.slips.size) == was.slips
    and (was.return_tray is none or (now.return_tray == was.return_tray and now.slips == was.slips))
    and (was.signed_off is none or now.signed_off == was.signed_off)
}

// No change that the rules allow reopens a closed job, or closes a held one without a sign-off.
pub proof fn only_sign_off_changes_outcome(was: Job, now: Job) {
  require only_adds_to(was, now)
  claim if was.status() is :closed { now.status() is :closed }
  claim if was.status() is :held and now.signed_off is none { now.status() is :held }
}

// ## Saving
//
// These are all of the changes. Each returns only once the store has saved it, and returns what was
// saved.

pub fn save_next_tare() -> TareNumber {
  claim if succeeds { State.next_tare returned result }
  claim if succeeds {
    saved_state.Database<State>.change<TareNumber> returned result
  }

  save((saved, _) => saved.next_tare())
}

pub fn save_weighing(id: JobId, purpose: Purpose, weighing: Weighing, tolerance: Weight) -> Job {
  claim before State.record(_, its_id, its_purpose, its_weighing, its_tolerance) {
    (its_id, its_purpose, its_weighing, its_tolerance) == (id, purpose, weighing, tolerance)
  }

  claim if succeeds { State.record returned result }
  claim if succeeds { saved_state.Database<State>.change<Job> returned result }

  save((saved, _) => saved.record(id, purpose, weighing, tolerance))
}

pub fn save_sign_off(id: JobId, supervisor: Supervisor) -> Job {
  claim before State.sign_off(_, its_id, signer, _) {
    its_id == id and signer.name == supervisor.name
  }

  claim if succeeds { State.sign_off returned result }
  claim if succeeds { saved_state.Database<State>.change<Job> returned result }

  save((saved, now) => saved.sign_off(id, supervisor, now))
}

// Runs `apply` on a draft of the State, and returns once its edits are on disk. If it fails,
// they're discarded. It's also given the time of the change.
inline fn save<T: Copy + Owned>(
  apply: pure fn(edit State, Moment) -> T fails Refusal uses nothing,
) -> T fails Refusal {
  database.change(
    rules.no_caller(),
    (state, tx) => apply(edit state, tx.now),
  ) catch error.Error(e) {
    Log.line("can't save a change: {e}")
    fail if e.had_no_effect() { Refusal.not_saved } else { Refusal.maybe_saved }
  }
}

// ## Tares and jobs

fn State.next_tare(edit self) -> TareNumber {
  // Each tare's number is higher than all of the earlier ones.
  claim Int(result) > old @last_tare and @last_tare == Int(result)
  claim identical(@jobs, old @jobs)

  @last_tare += 1
  TareNumber(@last_tare)
}

pub fn State.job(self, id: JobId) -> Job { @jobs.get(id) else fail Refusal.unknown_job }

// Describes the first jobs with this status whose ids come after `after`. They're read in place,
// since copies of a page of full jobs would take most of a connection's memory.
pub fn State.jobs_with(
  self,
  status: Status,
  after: JobId?,
  limit: Size,
  describe: fn(JobId, Job) -> Text,
) -> List<Text> {
  var rows = @jobs.all_with_key(it => it.status, status.name)
  if after is some(id) { rows = rows.after(id) }
  rows.limit(limit).map(row => row.read(job => describe(row.key(), job)))
}

// Says that these are all of the goldsmith's jobs, and nobody else's.
spec fn State.are_jobs_of(self, jobs: SpecMap<JobId, Job>, goldsmith: Name) -> Bool {
  every id: JobId {
    jobs.get(id) == if @jobs.row(id)?.goldsmith == some(goldsmith) { @jobs.row(id) } else { none }
  }
}

pub fn State.balance_of(self, goldsmith: Name) -> Balance {
  // A balance counts each of the goldsmith's jobs once, under its status, and no other job.
  spec theirs = @jobs.rows_with(it => it.goldsmith, goldsmith)
  claim @are_jobs_of(theirs, goldsmith)
  claim succeeds == (theirs.size() > 0)
  claim if succeeds {
    every status: Status {
      result.tally(status).jobs == count_in(theirs, status)
        and result.tally(status).grams.units == mg_in(theirs, status)
    }
  }

  if @jobs.count_by(it => it.goldsmith, goldsmith) == 0 { fail Refusal.unknown_goldsmith }

  var total = Balance {}
  spec var left = theirs
  for row in @jobs.all_with_key(it => it.goldsmith, goldsmith) {
    invariant every id: JobId { identical(left.get(id), _rest.rows_left().get(id)) }
    invariant left.size() == _rest.rows_left().size()
    invariant every status: Status {
      so_far = total.tally(status)
      so_far.jobs + count_in(left, status) == count_in(theirs, status)
        and so_far.grams.units + mg_in(left, status) == mg_in(theirs, status)
    }

    proof balance.taking_one_out(left, row.key(), row.value())
    spec left = left.without(row.key())
    row.read(job => total.add(job))
  }

  total
}

// Lets a clerk know before any weighing if `record` would refuse this job.
pub fn State.check_ready_for(self, id: JobId, purpose: Purpose) {
  match purpose {
    :issue(_) => if @jobs.has(id) { fail Refusal.already_issued }
    :slip(_, name) => @job(id).check_ready_for_slip(name)
    :final_return => if @job(id).return_tray is not none { fail Refusal.already_returned }
  }
}

// Returns the job as it is afterward.
fn State.record(
  edit self,
  id: JobId,
  purpose: Purpose,
  weighing: Weighing,
  tolerance: Weight,
) -> Job {
  // A new job can be issued any gold at all, and an issued one can take slips and be returned once.
  claim succeeds == match purpose {
    :issue(_) => (old @jobs).row(id) is none and weighing.grams > 0
    :slip(kind, name) =>
      (old @jobs).row(id) is some(job) and job.can_take(kind, name, weighing.grams)
    :final_return => (old @jobs).row(id) is some(job) and job.return_tray is none
  }

  // The weight goes to this job, as the issue, the slip or the return that it was taken for.
  claim if succeeds {
    @jobs.row(id) == some(result) and match purpose {
      :issue(goldsmith) => result.goldsmith == goldsmith and result.issue_tray == weighing
      :slip(kind, name) => (old @jobs).row(id) is some(was)
        and result.slips == was.slips + [Slip { kind, name, weighing }]
      :final_return => result.return_tray is some(back)
        and back.weighing == weighing
        and back.tolerance == tolerance
    }
  }

  // The weight counts exactly once toward what the job has out or has lost, and the right way
  // round.
  claim if succeeds {
    result.mg_out_or_lost() - ((old @jobs).row(id)?.mg_out_or_lost() else 0) == match purpose {
      :issue(_) | :slip(:topup, _) | :slip(:stones, _) => weighing.grams.units
      :slip(:part, _) | :final_return => -weighing.grams.units
    }
  }

  // Until the return, a slip that's been saved is refused as a repeat, whatever it weighs now.
  claim if purpose is :slip(_, name)
      and (old @jobs).row(id) is some(was)
      and was.return_tray is none {
    if was.slips.any(slip => slip.name == name) { fails Refusal.slip_used }
  }

  // A new return is held exactly when it differs from what was out by more than the tolerance.
  claim if succeeds and purpose is :final_return {
    (result.status() is :held)
      == not (-tolerance.units
        <= weighing.grams.units - result.mg_out_before_return()
        <= tolerance.units)
  }

  claim if succeeds { result.signed_off is none }
  claim @jobs.differs_only_at(old @jobs, id)

  @check_ready_for(id, purpose)
  match purpose {
    :issue(goldsmith) => @jobs.insert(id, Job(goldsmith, weighing))
    :slip(kind, name) => _ = @jobs.update(id, job => job.record_slip(Slip { kind, name, weighing }))
    :final_return => _ = @jobs.update(id, job => job.record_return(weighing, tolerance))
  }

  @job(id)
}

// Returns the job as it is afterward.
fn State.sign_off(edit self, id: JobId, supervisor: Supervisor, at: Moment) -> Job {
  // A sign-off closes the one job that it names.
  claim succeeds == ((old @jobs).row(id) is some(job) and job.status() is :held)
  claim if succeeds { @jobs.row(id) == some(result) and result.status() is :closed }
  claim if succeeds {
    result.signed_off is some(signed) and signed.supervisor == supervisor.name and signed.at == at
  }

  claim @jobs.differs_only_at(old @jobs, id)

  var job = @job(id)
  job.sign_off(supervisor, at)
  @jobs.put(id, job)
  job
}
