import ./identity
import ./pairing { fake_weighing }

fn returned_job(issued: Weight, returned: Weight, tolerance: Weight) -> Job {
  var job = Job("gil", fake_weighing(issued))
  job.record_return(fake_weighing(returned), tolerance)
  job
}

test "a loss is held only if it's over the tolerance" {
  expect returned_job(10, 9.950, 0.050).status() == :closed
  expect returned_job(10, 9.949, 0.050).status() == :held
  expect returned_job(10, 10, 0).status() == :closed
  expect returned_job(10, 9.999, 0).status() == :held
  expect returned_job(1_000_000, 0, 999_999.999).status() == :held
}

test "a gain is a negative loss, and is held if it's over the tolerance" {
  job = returned_job(10, 12.500, 0.050)
  expect job.loss() == some(-2.500)
  expect job.status() == :held

  expect returned_job(10, 10.050, 0.050).status() == :closed
  expect returned_job(10, 10.051, 0.050).status() == :held
  expect returned_job(10, 10.001, 0).status() == :held
  expect returned_job(0.001, 1_000_000, 999_999.998).status() == :held
}

test "an empty tray can't be issued" { expect Job("gil", fake_weighing(0)) fails :empty_tray }

test "a held job can't be weighed again to shrink its loss" {
  var job = returned_job(10, 9, 0.050)
  expect job.record_return(fake_weighing(10), 0.050) fails :already_returned
  expect job.loss() == some(1)
}

test "a job can be signed off only while it's held" {
  sue = identity.fake_supervisor("sue")
  var job = Job("gil", fake_weighing(10))
  expect job.sign_off(sue, Moment.epoch()) fails :not_held

  job.record_return(fake_weighing(9), 0.050)
  job.sign_off(sue, Moment.epoch())
  expect job.status() == :closed
  expect job.sign_off(sue, Moment.epoch()) fails :not_held
}

// ## Slips

pub fn fake_slip(kind: SlipKind, name: Name, grams: Weight) -> Slip {
  Slip { kind, name, weighing: fake_weighing(grams) }
}

test "the tolerance applies once, to the whole job, however its weight was split" {
  (last_tray, loss, status) = each<(Weight, Grams, Status)>(
    (12.549, 0.051, :held),
    (12.550, 0.050, :closed),
    (12.650, -0.050, :closed),
    (12.651, -0.051, :held),
  )
  var job = Job("gil", fake_weighing(12.500))
  job.record_slip(fake_slip(:part, "p1", 1))
  job.record_slip(fake_slip(:topup, "t1", 2.500))
  job.record_slip(fake_slip(:stones, "s1", 0.600))
  job.record_slip(fake_slip(:part, "p2", 2))
  expect (job.total_issued(), job.total_stones(), job.total_returned()) == (15, 0.600, 3)
  expect (job.out_or_lost(), job.loss(), job.status()) == (12.600, none, :issued)

  job.record_return(fake_weighing(last_tray), 0.050)
  expect (job.loss(), job.status()) == (some(loss), status)
}

test "a part can be all that's out, stones included, and not a milligram more" {
  var job = Job("gil", fake_weighing(10))
  job.record_slip(fake_slip(:stones, "s1", 1))
  expect job.record_slip(fake_slip(:part, "p1", 11.001)) fails :more_than_out
  job.record_slip(fake_slip(:part, "p1", 11))
  expect job.status() == :issued
  expect job.record_slip(fake_slip(:part, "p2", 0.001)) fails :more_than_out

  job.record_return(fake_weighing(0), 0)
  expect job.status() == :closed
}

test "a slip is refused for its job first, then its name, and last its weight" {
  kind = each(SlipKind.all)
  var job = Job("gil", fake_weighing(10))
  expect job.record_slip(fake_slip(kind, "a", 0)) fails :empty_tray
  for n in 1..=100 { job.record_slip(fake_slip(:part, Name("p{n}"), 0.100)) }

  grams = each<Weight>(0, 0.100)
  expect job.record_slip(fake_slip(kind, "p100", grams)) fails :slip_used
  expect job.record_slip(fake_slip(kind, "P100", grams)) fails :job_full
  job.record_return(fake_weighing(0), 0)
  expect job.record_slip(fake_slip(kind, "p100", grams)) fails :already_returned
}
