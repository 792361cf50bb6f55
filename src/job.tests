import ./identity
import ./pairing { fake_weighing }

fn returned_job(issued: Weight, returned: Weight, tolerance: Weight) -> Job {
  var job = Job("gil", fake_weighing(issued))
  job.record_return(fake_weighing(returned), tolerance)
  job
}

test "a loss is held only if it's over the tolerance" {
  expect returned_job(10, 9.950, 0.050).status() == :closed
  expect returned_job(10, 9.949, 0.050).status() == :held
  expect returned_job(10, 10, 0).status() == :closed
  expect returned_job(10, 9.999, 0).status() == :held
  expect returned_job(1_000_000, 0, 999_999.999).status() == :held
}

test "a gain is a negative loss, and is held if it's over the tolerance" {
  job = returned_job(10, 12.500, 0.050)
  expect job.loss() == some(-2.500)
  expect job.status() == :held

  expect returned_job(10, 10.050, 0.050).status() == :closed
  expect returned_job(10, 10.051, 0.050).status() == :held
  expect returned_job(10, 10.001, 0).status() == :held
  expect returned_job(0.001, 1_000_000, 999_999.998).status() == :held
}

test "an empty tray can't be issued" { expect Job("gil", fake_weighing(0)) fails :empty_tray }

test "a held job can't be weighed again to shrink its loss" {
  var job = returned_job(10, 9, 0.050)
  expect job.record_return(fake_weighing(10), 0.050) fails :already_returned
  expect job.loss() == some(1)
}

test "a job can be signed off only while it's held" {
  sue = identity.fake_supervisor("sue")
  var job = Job("gil", fake_weighing(10))
  expect job.sign_off(sue, Moment.epoch()) fails :not_held

  job.record_return(fake_weighing(9), 0.050)
  job.sign_off(sue, Moment.epoch())
  expect job.status() == :closed
  expect job.sign_off(sue, Moment.epoch()) fails :not_held
}
