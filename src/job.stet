// One job, from the issue of its gold until it's closed. Other modules can't write its fields.

import server/store
import ./identity { Supervisor }
import ./pairing { Weighing }
import ./refusal { Refusal }
import ./values { Grams, Name, Weight }

// The tolerance is saved with the return, so that a later setting can't close or reopen the job.
pub data Return {
  weighing: Weighing,
  tolerance: Weight,
  limits_gain: Bool = false,  // This is false only in a return from before gains were held.
}

spec fn Return.is_close_to(self, issued: Weight) -> Bool {
  @weighing.grams + @tolerance >= issued
    and (not @limits_gain or @weighing.grams <= issued + @tolerance)
}

pub data SignOff { supervisor: Name, at: Moment }

// A job is open while its gold is `issued`, and while its return is `held` for a supervisor.
pub type Status = issued | held | closed

pub type Job {
  pub readonly goldsmith: Name,
  pub readonly issued: Weighing,
  pub readonly returned: Return? = none,
  pub readonly signed_off: SignOff? = none,
} where signed_off is none or returned is not none

pub Job is store.Row, Equal

pub fn Job.new(goldsmith: Name, issued: Weighing) -> Job {
  // An empty tray is never recorded as an issue.
  claim succeeds == (issued.grams > 0)
  claim if succeeds {
    result == Job { goldsmith, issued, returned: none, signed_off: none }
  }

  if issued.grams == 0 { fail Refusal.empty_tray }
  Job { goldsmith, issued }
}

// This is negative if more came back than was issued.
pub fn Job.loss(self) -> Grams? {
  // Every milligram that was issued either came back or is counted as lost.
  claim match @returned {
    some(back) => result is some(loss) and back.weighing.grams + loss == @issued.grams
    none => result is none
  }

  @issued.grams - (try @returned).weighing.grams
}

pub fn Job.status(self) -> Status {
  claim (result is :issued) == (@returned is none)

  // A job is closed exactly when its return is within the tolerance, or a supervisor signed it off.
  claim (result is :closed)
    == (@returned is some(back) and (back.is_close_to(@issued.grams) or @signed_off is not none))

  back = @returned else return :issued
  is_excess = @loss() is some(loss)
    and (loss > back.tolerance or (back.limits_gain and -loss > back.tolerance))
  if is_excess and @signed_off is none { :held } else { :closed }
}

pub fn Job.record_return(edit self, weighing: Weighing, tolerance: Weight) {
  // Gold comes back once, and a return never arrives already signed off.
  claim succeeds == (old @returned is none)
  claim if succeeds {
    self == Job {
      ..old self,
      returned: Return { weighing, tolerance, limits_gain: true },
      signed_off: none,
    }
  } else {
    self == old self
  }

  if @returned is not none { fail Refusal.already_returned }
  @returned = Return { weighing, tolerance, limits_gain: true }
}

pub fn Job.sign_off(edit self, supervisor: Supervisor, at: Moment) {
  // A supervisor can close any held job and no other, and doing so changes no weight.
  claim succeeds == ((old self).status() is :held)
  claim if succeeds {
    self == Job { ..old self, signed_off: SignOff { supervisor: supervisor.name, at } }
      and @status() is :closed
  } else {
    self == old self
  }

  if @status() is not :held { fail Refusal.not_held }
  @signed_off = SignOff { supervisor: supervisor.name, at }
}
