// What one goldsmith has out or has lost. It's worked out from the jobs, and never saved.
import ./job { Job, Status }
import ./values { Grams, JobId }

// `grams` is what's out on these jobs, or what they lost. A gain counts as a negative loss.
pub data Tally { jobs: Int = 0, grams: Grams = 0 }

pub data Balance { issued: Tally = Tally {}, held: Tally = Tally {}, closed: Tally = Tally {} }

pub spec fn Balance.tally(self, status: Status) -> Tally {
  match status {
    :issued => @issued
    :held => @held
    :closed => @closed
  }
}

pub fn Balance.add(edit self, job: Job) {
  // A job counts once, under its own status and no other.
  claim every status: Status {
    was = (old self).tally(status)
    now = @tally(status)
    if job.status() == status {
      now.jobs == was.jobs + 1 and now.grams.units == was.grams.units + job.mg_out_or_lost()
    } else {
      now == was
    }
  }

  match job.status() {
    :issued => @issued.add(job)
    :held => @held.add(job)
    :closed => @closed.add(job)
  }
}

fn Tally.add(edit self, job: Job) {
  @jobs += 1
  @grams = @grams.checked_add(job.out_or_lost())
    else panic("it would take more jobs than fit in memory to overflow a total")
}

// ## What a balance should be
//
// These are opaque so that the proof of a loop over jobs uses the lemma, and not the sums
// themselves.

pub spec fn count_in(jobs: SpecMap<JobId, Job>, status: Status) -> Int {
  opaque

  claim if jobs.size() == 0 { result == 0 }

  jobs.entry_list().sum(it => if it.value.status() == status { 1 } else { 0 })
}

pub spec fn mg_in(jobs: SpecMap<JobId, Job>, status: Status) -> Int {
  opaque

  claim if jobs.size() == 0 { result == 0 }

  jobs.entry_list()
    .sum(it => if it.value.status() == status { it.value.mg_out_or_lost() } else { 0 })
}

pub proof fn taking_one_out(jobs: SpecMap<JobId, Job>, id: JobId, job: Job) {
  require identical(jobs.get(id), some(job))
  claim every status: Status {
    count_in(jobs, status) - count_in(jobs.without(id), status)
      == if job.status() == status { 1 } else { 0 }
  }

  claim every status: Status {
    mg_in(jobs, status) - mg_in(jobs.without(id), status)
      == if job.status() == status { job.mg_out_or_lost() } else { 0 }
  }
}
