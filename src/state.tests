import ./identity
import ./job { fake_slip, Slip }
import ./pairing { fake_weighing }

// Has one job that's been signed off, with 10 g issued and 9 g returned.
fn state_with_ring() -> State {
  var state = State {}
  _ = state.next_tare()
  _ = state.record("ring", :issue("gil"), fake_weighing(10), 0.050)
  _ = state.record("ring", :final_return, fake_weighing(9), 0.050)
  _ = state.sign_off("ring", identity.fake_supervisor("sue"), Moment.epoch())
  state
}

test "a job is issued once, and then returned once" {
  var state = state_with_ring()
  expect state.record("ring", :issue("gil"), fake_weighing(9), 0) fails :already_issued
  expect state.record("ring", :final_return, fake_weighing(10), 0) fails :already_returned
  expect state.record("chain", :final_return, fake_weighing(10), 0) fails :unknown_job
  expect state.job("ring").loss() == some(1)
}

test "a slip that's saved a second time is refused, though OPEN let it through" {
  kind = each(SlipKind.all)
  var state = State {}
  _ = state.record("ring", :issue("gil"), fake_weighing(10), 0)
  saved = state.record("ring", :slip(kind, "a"), fake_weighing(10), 0)
  expect state.record("ring", :slip(kind, "a"), fake_weighing(10), 0) fails :slip_used
  expect state.job("ring") == saved
}

fn id_of(id: JobId, _job: Job) -> Text { Text(id) }

test "jobs are listed by status, a page at a time" {
  var state = state_with_ring()
  for id in ["c", "a", "b"] {
    _ = state.record(JobId(id), :issue("gil"), fake_weighing(1), 0)
  }

  expect state.jobs_with(:issued, none, 2, id_of) == ["a", "b"]
  expect state.jobs_with(:issued, "b", 2, id_of) == ["c"]
  expect state.jobs_with(:closed, none, 2, id_of) == ["ring"]
  expect state.jobs_with(:held, none, 2, id_of).is_empty()
}

// ## The rules, broken on purpose

fn is_allowed(make_edit: fn(edit State) fails Refusal) -> Bool {
  before = state_with_ring()
  var after = copy before, tx = saved_state.fake_tx("", Moment.epoch())
  tx.skip_proof()
  make_edit(edit after)
  saved_state.run_rules(before, after, edit tx)
  tx.broken_rule is none
}

// Replaces the ring with a job that has these details.
fn may_rewrite(
  goldsmith: Name,
  issued: Weight,
  returned: Weight,
  signer: Name?,
  tolerance: Weight = 0.050,
) -> Bool {
  is_allowed(state => {
    var job = Job(goldsmith, fake_weighing(issued))
    job.record_return(fake_weighing(returned), tolerance)
    if signer is some(name) { job.sign_off(identity.fake_supervisor(name), Moment.epoch()) }
    state.jobs.put("ring", job)
  })
}

test "nothing that's recorded can be changed or removed" {
  expect may_rewrite("gil", 10, 9, "sue")
  expect not may_rewrite("guy", 10, 9, "sue")
  expect not may_rewrite("gil", 11, 9, "sue")
  expect not may_rewrite("gil", 10, 8, "sue")
  expect not may_rewrite("gil", 10, 9, "sam")
  expect not may_rewrite("gil", 10, 9, none)
  expect not may_rewrite("gil", 10, 9, "sue", tolerance: 0.051)
  expect not is_allowed(state => state.jobs.put("ring", Job("gil", fake_weighing(10))))
  expect not is_allowed(state => state.jobs.remove("ring"))
}

fn job_with(slips: [Slip], is_returned: Bool) -> Job {
  var job = Job("gil", fake_weighing(10))
  for slip in slips { job.record_slip(slip) }
  if is_returned { job.record_return(fake_weighing(9), 0.050) }
  job
}

test "a slip can only be added after the others, and before the return" {
  a = fake_slip(:topup, "a", 1)
  b = fake_slip(:part, "b", 2)
  was = job_with([a], false)
  expect only_adds_to(was, job_with([a, b], false))
  expect not only_adds_to(was, job_with([b, a], false))
  expect not only_adds_to(was, job_with([], false))
  for edited in [fake_slip(:stones, "a", 1), fake_slip(:topup, "A", 1), fake_slip(:topup, "a", 2)] {
    expect not only_adds_to(was, job_with([edited], false))
  }

  expect not only_adds_to(job_with([a], true), job_with([a, b], true))
}

test "the count of tares can't go back" {
  expect not is_allowed(state => { state.last_tare = 0 })
}
