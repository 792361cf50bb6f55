test "a reading's weight is read exactly" {
  expect parse("READING 4 17 -12.05 settling")
    == :scale(:reading(Reading { tare: 4, number: 17, grams: -12.050, is_stable: false }))
}

test "any reading that a scale may send is read as it was written" (reading: Reading) {
  Reading { tare, number, grams, is_stable } = copy reading
  line = "READING {tare} {number} {grams} {if is_stable { "stable" } else { "settling" }}"
  if Int(tare) < 0 or number < 0 {
    expect parse(line) fails :malformed
  } else {
    expect parse(line) == :scale(:reading(reading))
  }
}

test "a name or a weight that would spoil a record is refused" {
  line = each(
    "OPEN ring issue status=closed",
    "OPEN ring issue gil smith",
    "OPEN ring issue",
    "OPEN ring return gil",
    "OPEN ring topup",
    "OPEN ring stones kind=part",
    "OPEN ring part p 1",
    "OPEN ring part {"p".repeat(65)}",
    "OPEN ring parts p1",
    "RECORD 12.5004",
    "RECORD 1000000.001",
    "JOBS open",
    "BALANCE",
    "BALANCE gil=1",
    "LEDGER",
    "LEDGER ring t1",
  )
  expect parse(line) fails :malformed
}

test "a reading that's out of range, too fine or not clearly marked is refused" {
  line = each(
    "READING 1 1 1000000.001 stable",
    "READING 1 1 -1000000.001 stable",
    "READING 1 1 1e999 stable",
    "READING 1 1 1.0005 stable",
    "READING 1 1 NaN stable",
    "READING 1 1 1,5 stable",
    "READING 1 1 1.000 unstable",
    "READING 1 1 1.000",
    "READING 1 -1 1.000 stable",
    "READING 9223372036854775808 1 1.000 stable",
  )
  expect parse(line) fails :malformed
}

test "any bytes are either a request or refused as a bad line" (line: List<u8>) {
  _ = parse(line) catch reason {
    expect reason is :malformed | :unknown_command
    return
  }
}
