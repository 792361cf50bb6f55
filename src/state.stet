// The saved data, and the rules that every change to it has to follow.
import server/saved_state
import server/store
import ./job { Job }
import ./refusal { Refusal }
import ./values { JobId }

pub type State { jobs: store.Table<JobId, Job> = store.Table() }

pub State is store.Tables

pub const database = saved_state.Database<State>.new()

pub State is saved_state.Stored {
  fn rules(_before: State, _after: State, edit _tx: saved_state.Tx) {}
}

pub fn State.job(self, id: JobId) -> Job { @jobs.get(id) else fail Refusal.unknown_job }
