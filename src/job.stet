// One job, from the issue of its gold until it's closed. Other modules can't write its fields.
must not panic

import server/store
import ./values { Name, ScaleName, Weight }

// A recorded weight, with the reading that it came from.
pub data Weighing {
  grams: Weight,
  scale: ScaleName,
  tare: Int,
  reading: Int,
  clerk: Name,
  at: Moment,
}

pub type Job { pub readonly goldsmith: Name, pub readonly issued: Weighing }

pub Job is store.Row

pub fn Job.new(goldsmith: Name, issued: Weighing) -> Job { Job { goldsmith, issued } }
