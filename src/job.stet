// One job, from the issue of its gold until it's closed. Other modules can't write its fields.

import server/store
import ./identity { Supervisor }
import ./pairing { Weighing }
import ./refusal { Refusal }
import ./values { Grams, Name, Weight }

// The tolerance is saved with the return, so that a later setting can't close or reopen the job.
pub data Return {
  weighing: Weighing,
  tolerance: Weight,
  limits_gain: Bool = false,  // This is false only in a return from before gains were held.
}

// `out` is the milligrams that were still out before this return.
spec fn Return.is_close_to(self, out: Int) -> Bool {
  @weighing.grams.units + @tolerance.units >= out
    and (not @limits_gain or @weighing.grams.units <= out + @tolerance.units)
}

// Top-ups and stones go out to the goldsmith, and a part comes back.
pub type SlipKind = topup | stones | part

// A weighing between the issue and the return, with the name on its tray's paper slip.
pub data Slip { kind: SlipKind, name: Name, weighing: Weighing }

// The milligrams that this slip adds to what's out.
pub spec fn Slip.change_mg(self) -> Int {
  if @kind is :part { -@weighing.grams.units } else { @weighing.grams.units }
}

const max_slips = 100

type Slips = List<Slip> where it.size <= max_slips

pub data SignOff { supervisor: Name, at: Moment }

// A job is open while its gold is `issued`, and while its return is `held` for a supervisor.
pub type Status = issued | held | closed

pub type Job {
  pub readonly goldsmith: Name,
  pub readonly issued: Weighing,
  pub readonly slips: Slips = [],  // These are in the order that they were recorded.
  pub readonly returned: Return? = none,
  pub readonly signed_off: SignOff? = none,
} where signed_off is none or returned is not none
  // Until its return, a job never has more back than went out.
  claim @mg_to_return() >= 0
  // No slip is recorded twice, even as another kind.
  claim every later in 0..@slips.size {
    every earlier in 0..later { @slips[earlier].name != @slips[later].name }
  }

pub Job is store.Row, Equal

pub fn Job.new(goldsmith: Name, issued: Weighing) -> Job {
  // An empty tray is never recorded as an issue.
  claim succeeds == (issued.grams > 0)
  claim if succeeds {
    result == Job { goldsmith, issued, slips: [], returned: none, signed_off: none }
  }

  if issued.grams == 0 { fail Refusal.empty_tray }
  Job { goldsmith, issued }
}

// ## Totals

// The milligrams that the issue and the slips leave out, counting each tray once.
pub spec fn Job.mg_to_return(self) -> Int {
  @issued.grams.units + @slips.sum(slip => slip.change_mg())
}

pub spec fn Job.unreturned_mg(self) -> Int {
  @mg_to_return() - (@returned?.weighing.grams.units else 0)
}

fn Job.total_of(self, kind: SlipKind) -> Grams {
  @slips.sum(slip => if slip.kind == kind { Grams(slip.weighing.grams) } else { 0 })
}

pub fn Job.total_issued(self) -> Grams { @issued.grams + @total_of(:topup) }

pub fn Job.total_stones(self) -> Grams { @total_of(:stones) }

pub fn Job.total_returned(self) -> Grams { @total_of(:part) + (@returned?.weighing.grams else 0) }

// What's still out before the return, and the loss after it.
pub fn Job.unreturned(self) -> Grams {
  claim result.units == @unreturned_mg()

  @total_issued() + @total_stones() - @total_returned()
}

// This is negative if more came back than went out.
pub fn Job.loss(self) -> Grams? {
  // Every milligram that went out either came back or is counted as lost.
  claim match @returned {
    some(back) => result is some(loss) and back.weighing.grams.units + loss.units == @mg_to_return()
    none => result is none
  }

  if @returned is none { none } else { @unreturned() }
}

pub fn Job.status(self) -> Status {
  claim (result is :issued) == (@returned is none)

  // A job is closed exactly when its return is within the tolerance, or a supervisor signed it off.
  claim (result is :closed)
    == (@returned is some(back) and (back.is_close_to(@mg_to_return()) or @signed_off is not none))

  back = @returned else return :issued
  is_excess = @loss() is some(loss)
    and (loss > back.tolerance or (back.limits_gain and -loss > back.tolerance))
  if is_excess and @signed_off is none { :held } else { :closed }
}

// ## Changes

pub spec fn Job.can_take(self, kind: SlipKind, name: Name, grams: Weight) -> Bool {
  @returned is none
    and @slips.size < 100
    and (every slip in @slips { slip.name != name })
    and grams > 0
    and (kind is not :part or grams.units <= @mg_to_return())
}

// Fails unless the job could take a slip with this name.
pub fn Job.check_ready_for_slip(self, name: Name) {
  if @returned is not none { fail Refusal.already_returned }
  if @slips.any(slip => slip.name == name) { fail Refusal.slip_used }
  if @slips.size == max_slips { fail Refusal.job_full }
}

pub fn Job.record_slip(edit self, slip: Slip) {
  // A slip is added once, after the others, and nothing else changes.
  claim succeeds == (old self).can_take(slip.kind, slip.name, slip.weighing.grams)
  claim if succeeds {
    @slips == old @slips + [slip] and self == Job { ..old self, slips: @slips }
  } else {
    self == old self
  }

  // A repeat is always called one, whatever it weighs and even if the first filled the job.
  claim if old @returned is none and (old @slips).any(it => it.name == slip.name) {
    fails Refusal.slip_used
  }

  // This comes first, so that a part that's repeated isn't taken for one that's too heavy.
  @check_ready_for_slip(slip.name)
  if slip.weighing.grams == 0 { fail Refusal.empty_tray }
  if slip.kind is :part and slip.weighing.grams > @unreturned() { fail Refusal.more_than_out }
  @slips.push(slip)
}

pub fn Job.record_return(edit self, weighing: Weighing, tolerance: Weight) {
  // Gold comes back once, and a return never arrives already signed off.
  claim succeeds == (old @returned is none)
  claim if succeeds {
    self == Job {
      ..old self,
      returned: Return { weighing, tolerance, limits_gain: true },
      signed_off: none,
    }
  } else {
    self == old self
  }

  if @returned is not none { fail Refusal.already_returned }
  @returned = Return { weighing, tolerance, limits_gain: true }
}

pub fn Job.sign_off(edit self, supervisor: Supervisor, at: Moment) {
  // A supervisor can close any held job and no other, and doing so changes no weight.
  claim succeeds == ((old self).status() is :held)
  claim if succeeds {
    self == Job { ..old self, signed_off: SignOff { supervisor: supervisor.name, at } }
      and @status() is :closed
  } else {
    self == old self
  }

  if @status() is not :held { fail Refusal.not_held }
  @signed_off = SignOff { supervisor: supervisor.name, at }
}
