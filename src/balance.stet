// What one goldsmith has out or has lost. It's worked out from the jobs, and never saved.
import ./job { Job }
import ./values { Grams }

// `grams` is what's out on these jobs, or what they lost. A gain counts as a negative loss.
pub data Tally { jobs: Int = 0, grams: Grams = 0 }

pub data Balance { issued: Tally = Tally {}, held: Tally = Tally {}, closed: Tally = Tally {} }

pub fn Balance.add(edit self, job: Job) {
  match job.status() {
    :issued => @issued.add(job)
    :held => @held.add(job)
    :closed => @closed.add(job)
  }
}

fn Tally.add(edit self, job: Job) {
  @jobs += 1
  @grams = @grams.checked_add(job.unreturned())
    else panic("it would take more jobs than fit in memory to overflow a total")
}
