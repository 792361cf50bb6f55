// Has the scales "left" and "right", and unpaired sessions for "ring" and "chain".
fn busy_bench() -> Bench {
  var bench = Bench()
  bench.connect_scale("left")
  bench.connect_scale("right")
  bench.open_session("ring")
  bench.open_session("chain")
  bench
}

test "a scale serves one session at a time, and a session has one scale" {
  var bench = busy_bench()
  _ = bench.pair("ring", "left")
  expect bench.pair("chain", "left") fails :scale_busy
  expect bench.pair("ring", "right") fails :already_paired

  bench.close_session("ring")
  expect bench.pair("chain", "left").scale == "left"
}

test "a session outlives its scale's connection, but its pairing doesn't" {
  var bench = busy_bench()
  _ = bench.pair("ring", "left")
  bench.disconnect_scale("left")
  expect bench.pair("chain", "left") fails :scale_offline

  bench.connect_scale("left")
  expect bench.pairing_of("ring") is none
  expect bench.pair("ring", "right").scale == "right"
}

test "a job has one session, and a scale has one connection" {
  var bench = busy_bench()
  expect bench.open_session("ring") fails :job_busy
  expect bench.connect_scale("left") fails :already_connected
}
