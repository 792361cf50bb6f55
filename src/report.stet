// Answers questions about the saved jobs.
import ./job { Job, Weighing }
import ./protocol { Query }
import ./state { database }
import ./values { JobId }

pub fn answer(query: Query) -> Text {
  match query {
    :job(id) => "OK {describe_job(id, database.state().job(id))}"
  }
}

fn describe_job(id: JobId, job: Job) -> Text {
  "job={id} goldsmith={job.goldsmith} {describe_weighing("issue", job.issued)}"
}

fn describe_weighing(label: Str, weighing: Weighing) -> Text {
  "{label}={weighing.grams} {label}_scale={weighing.scale} {label}_tare={weighing.tare} "
    + "{label}_reading={weighing.reading} {label}_clerk={weighing.clerk} {label}_at={weighing.at}"
}
