import ./pairing { fake_weighing }

test "a job's summary has as much as has been recorded" {
  var ring = Job("gil", fake_weighing(10))
  expect summarize("ring", ring) == "job=ring status=issued goldsmith=gil issued=10.000"

  ring.record_return(fake_weighing(10.002), 0.050)
  expect summarize("ring", ring)
    == "job=ring status=closed goldsmith=gil issued=10.000 returned=10.002 loss=-0.002 tolerance=0.050"
}
