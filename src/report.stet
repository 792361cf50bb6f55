// Answers questions about jobs, goldsmiths and scales.
import ./balance { Balance }
import ./bench { ScaleUse, Workshop }
import ./job { Job }
import ./pairing { Weighing }
import ./protocol { Query }
import ./state { database }
import ./values { JobId, Name, ScaleName }

const jobs_per_page = 100

pub fn answer(query: Query) -> Text {
  match query {
    :job(id) => "OK {describe_job(id, database.state().job(id))}"
    :jobs(status, after) =>
      listing(database.state().jobs_with(status, after, jobs_per_page, summarize))
    :ledger(id) => listing(ledger_of(database.state().job(id)))
    :balance(goldsmith) =>
      "OK {describe_balance(goldsmith, database.state().balance_of(goldsmith))}"
    :scales =>
      listing(Workshop.scale_uses().map(((scale, use)) => describe_scale(scale, use)).sorted())
  }
}

fn listing(rows: List<Text>) -> Text {
  var text = "OK {rows.size}"
  for row in rows { text.add("\n{row}") }

  text
}

fn describe_scale(scale: ScaleName, use: ScaleUse) -> Text {
  match use {
    :free => "scale={scale} status=free"
    :serving(job) => "scale={scale} status=busy job={job}"
  }
}

fn describe_balance(goldsmith: Name, total: Balance) -> Text {
  "goldsmith={goldsmith} jobs_out={total.issued.jobs} out={total.issued.grams} "
    + "jobs_held={total.held.jobs} held_loss={total.held.grams} "
    + "jobs_closed={total.closed.jobs} closed_loss={total.closed.grams}"
}

fn describe_job(id: JobId, job: Job) -> Text {
  var text = "{summarize(id, job)} {describe_weighing("issue", job.issue_tray)}"
  if job.return_tray is some(back) { text.add(" {describe_weighing("return", back.weighing)}") }
  if job.signed_off is some(sign_off) { text.add(" signed_at={sign_off.at}") }
  text
}

pub fn summarize(id: JobId, job: Job) -> Text {
  var text = "job={id} status={job.status().name} goldsmith={job.goldsmith}"
  text.add(" issued={job.total_issued()}")
  stones = job.total_stones()
  if stones > 0 { text.add(" stones={stones}") }
  returned = job.total_returned()
  if returned > 0 or job.return_tray is not none { text.add(" returned={returned}") }
  if job.return_tray is some(back) and job.loss() is some(loss) {
    text.add(" loss={loss} tolerance={back.tolerance}")
  } else if not job.slips.is_empty() {
    text.add(" out={job.out_or_lost()}")
  }

  if job.signed_off is some(sign_off) { text.add(" signed_by={sign_off.supervisor}") }
  text
}

fn describe_weighing(label: Str, weighing: Weighing) -> Text {
  "{label}_scale={weighing.scale} {label}_tare={weighing.tare} "
    + "{label}_reading={weighing.reading} {label}_clerk={weighing.clerk} {label}_at={weighing.at}"
}

// The order is the one in which the weighings were recorded, even if the clock has been set back.
fn ledger_of(job: Job) -> List<Text> {
  var rows: List<Text> = [ledger_row("kind=issue", job.issue_tray)]
  for slip in job.slips {
    rows.push(ledger_row("kind={slip.kind.name} slip={slip.name}", slip.weighing))
  }

  if job.return_tray is some(back) { rows.push(ledger_row("kind=return", back.weighing)) }
  rows
}

fn ledger_row(heading: Str, weighing: Weighing) -> Text {
  "{heading} grams={weighing.grams} scale={weighing.scale} tare={weighing.tare} "
    + "reading={weighing.reading} clerk={weighing.clerk} at={weighing.at}"
}
