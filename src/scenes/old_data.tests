// Data that earlier builds wrote, which is kept in test/.
import server/scenarios { start, write_file }
import ../main { with_server }
import ./workshop { ledger, log_everyone_in, restart_workshop, send, weigh }

with scenarios

// The last build that didn't hold gains wrote these files, and the journal's padding has been cut
// off. Jobs x, y and z were each issued 12.500, and x came back at 13.100 and y at 12.380.
const old_ledger = embed "../../test/old-ledger/"

// The last build that had no slips wrote these, which are cut off in the same way. They have the
// same three jobs, but x was held and then signed off. Guy's job w also gained, and is still held.
const ledger_before_slips = embed "../../test/ledger-before-slips/"

// Starts the workshop on the files that an earlier build wrote.
fn with_ledger(files: [(Str, [u8])], scenario: fn()) {
  with_server(autostart: false, () => {
    for (name, contents) in files { write_file("data/{name}", contents) }
    start([])
    log_everyone_in()
    scenario()
  })
}

test "jobs that were returned before gains were held keep their status" {
  x = "job=x status=closed goldsmith=gil issued=12.500 returned=13.100 loss=-0.600 tolerance=0.050"
  y = "job=y status=held goldsmith=gil issued=12.500 returned=12.380 loss=0.120 tolerance=0.050"
  z = "job=z status=held goldsmith=gil issued=12.500 returned=13.100 loss=-0.600 tolerance=0.050"
  with_ledger(old_ledger, () => {
    expect weigh("z return", 6, "13.100") == "OK {z}"

    for _ in 0..2 {
      expect send("sue", "JOB x").starts_with("OK {x} issue_scale=left ")
      expect send("sue", "JOBS closed") == "OK 1\n{x}"
      expect send("sue", "SIGNOFF x") == "ERR not_held"
      expect send("sue", "JOBS held") == "OK 2\n{y}\n{z}"
      restart_workshop()
    }
  })
}

test "jobs that were saved before there were slips read as they did" {
  x = "job=x status=closed goldsmith=gil issued=12.500 returned=13.100 loss=-0.600 tolerance=0.050"
  y = "job=y status=held goldsmith=gil issued=12.500 returned=12.380 loss=0.120 tolerance=0.050"
  w = "job=w status=held goldsmith=guy issued=12.500 returned=13.100 loss=-0.600 tolerance=0.050"
  with_ledger(ledger_before_slips, () => {
    expect send("sue", "JOBS closed") == "OK 1\n{x} signed_by=sue"
    expect send("sue", "JOBS held") == "OK 2\n{w}\n{y}"
    expect send("sue", "JOB z")
      == "OK job=z status=issued goldsmith=gil issued=12.500 issue_scale=left issue_tare=5 "
        + "issue_reading=1 issue_clerk=ann issue_at=2027-01-06T07:01:22.796024Z"
  })
}

test "jobs from either earlier build have ledgers and balances, and one that's out takes slips" {
  (files, next_tare) = if each(true, false) {
    (old_ledger[..], 6)
  } else {
    (ledger_before_slips[..], 8)
  }

  with_ledger(files, () => {
    expect ledger("y").map(row => Text(row.cut_text(" reading=").0))
      == ["kind=issue grams=12.500 scale=left tare=3", "kind=return grams=12.380 scale=left tare=4"]
    expect send("sue", "BALANCE gil")
      == "OK goldsmith=gil jobs_out=1 out=12.500 jobs_held=1 held_loss=0.120 jobs_closed=1 closed_loss=-0.600"

    expect weigh("z part p1", next_tare, "2.500").starts_with("OK")
    expect weigh("z return", next_tare + 1, "9.980")
      == "OK job=z status=closed goldsmith=gil issued=12.500 returned=12.480 loss=0.020 tolerance=0.050"

    restart_workshop()
    expect send("sue", "BALANCE gil")
      == "OK goldsmith=gil jobs_out=0 out=0.000 jobs_held=1 held_loss=0.120 jobs_closed=2 closed_loss=-0.580"
  })
}
