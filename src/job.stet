// One job, from the issue of its gold until it's closed. Other modules can't write its fields.

import server/store
import ./identity { Supervisor }
import ./pairing { Weighing }
import ./refusal { Refusal }
import ./values { Grams, Name, Weight }

// The tolerance is saved with the return, so that a later setting can't close or reopen the job.
pub data Return {
  weighing: Weighing,
  tolerance: Weight,
  limits_gain: Bool = false,  // This is false only in a return from before gains were held.
}

// `out` is the milligrams that were still out before this return.
spec fn Return.is_close_to(self, out: Int) -> Bool {
  @weighing.grams.units + @tolerance.units >= out
    and (not @limits_gain or @weighing.grams.units <= out + @tolerance.units)
}

// Top-ups and stones go out to the goldsmith, and a part comes back.
pub type SlipKind = topup | stones | part

// A weighing between the issue and the return, with the name on its tray's paper slip.
pub data Slip { kind: SlipKind, name: Name, weighing: Weighing }

// The milligrams that this slip adds to what's out.
pub spec fn Slip.change_mg(self) -> Int {
  if @kind is :part { -@weighing.grams.units } else { @weighing.grams.units }
}

const max_slips = 100

type Slips = List<Slip> where it.size <= max_slips

pub data SignOff { supervisor: Name, at: Moment }

// A job is open while its gold is `issued`, and while its return is `held` for a supervisor.
pub type Status = issued | held | closed

pub type Job {
  pub readonly goldsmith: Name,
  pub readonly issue_tray: Weighing,
  pub readonly slips: Slips = [],  // These are in the order that they were recorded.
  pub readonly return_tray: Return? = none,
  pub readonly signed_off: SignOff? = none,
} where signed_off is none or return_tray is not none
  // Until its return, a job never has more back than went out.
  claim @mg_out_before_return() >= 0
  // No slip is recorded twice, even as another kind.
  claim every later in 0..@slips.size {
    every earlier in 0..later { @slips[earlier].name != @slips[later].name }
  }

// The trays are saved under the names that they had first.
pub Job is store.Row { issue_tray as "issued", return_tray as "returned" }
pub Job is Equal

pub fn Job.new(goldsmith: Name, issue_tray: Weighing) -> Job {
  // An empty tray is never recorded as an issue.
  claim succeeds == (issue_tray.grams > 0)
  claim if succeeds {
    result == Job { goldsmith, issue_tray, slips: [], return_tray: none, signed_off: none }
  }

  if issue_tray.grams == 0 { fail Refusal.empty_tray }
  Job { goldsmith, issue_tray }
}

// ## Totals

// The milligrams that the issue and the slips leave out. The return doesn't change this.
pub spec fn Job.mg_out_before_return(self) -> Int {
  @issue_tray.grams.units + @slips.sum(slip => slip.change_mg())
}

// The same, less the return if there has been one.
pub spec fn Job.mg_out_or_lost(self) -> Int {
  @mg_out_before_return() - (@return_tray?.weighing.grams.units else 0)
}

fn Job.total_of(self, kind: SlipKind) -> Grams {
  @slips.sum(slip => if slip.kind == kind { Grams(slip.weighing.grams) } else { 0 })
}

// These three are the protocol's `issued`, `stones` and `returned`.
pub fn Job.total_issued(self) -> Grams { @issue_tray.grams + @total_of(:topup) }

pub fn Job.total_stones(self) -> Grams { @total_of(:stones) }

pub fn Job.total_returned(self) -> Grams {
  @total_of(:part) + (@return_tray?.weighing.grams else 0)
}

// What's still out before the return, and the loss after it.
pub fn Job.out_or_lost(self) -> Grams {
  claim result.units == @mg_out_or_lost()

  @total_issued() + @total_stones() - @total_returned()
}

// This is negative if more came back than went out.
pub fn Job.loss(self) -> Grams? {
  // Every milligram that went out either came back or is counted as lost.
  claim match @return_tray {
    some(back) =>
      result is some(loss) and back.weighing.grams.units + loss.units == @mg_out_before_return()
    none => result is none
  }

  if @return_tray is none { none } else { @out_or_lost() }
}

pub fn Job.status(self) -> Status {
  claim (result is :issued) == (@return_tray is none)

  // A job is closed exactly when its return is within the tolerance, or a supervisor signed it off.
  claim (result is :closed)
    == (@return_tray is some(back)
      and (back.is_close_to(@mg_out_before_return()) or @signed_off is not none))

  back = @return_tray else return :issued
  is_excess = @loss() is some(loss)
    and (loss > back.tolerance or (back.limits_gain and -loss > back.tolerance))
  if is_excess and @signed_off is none { :held } else { :closed }
}

// ## Changes

pub spec fn Job.can_take(self, kind: SlipKind, name: Name, grams: Weight) -> Bool {
  @return_tray is none
    and @slips.size < 100
    and (every slip in @slips { slip.name != name })
    and grams > 0
    and (kind is not :part or grams.units <= @mg_out_before_return())
}

// Fails unless the job could take a slip with this name.
pub fn Job.check_ready_for_slip(self, name: Name) {
  if @return_tray is not none { fail Refusal.already_returned }
  if @slips.any(slip => slip.name == name) { fail Refusal.slip_used }
  if @slips.size == max_slips { fail Refusal.job_full }
}

pub fn Job.record_slip(edit self, slip: Slip) {
  // A slip is added once, after the others, and nothing else changes.
  claim succeeds == (old self).can_take(slip.kind, slip.name, slip.weighing.grams)
  claim if succeeds {
    @slips == old @slips + [slip] and self == Job { ..old self, slips: @slips }
  } else {
    self == old self
  }

  // A repeat is always called one, whatever it weighs and even if the first filled the job.
  claim if old @return_tray is none and (old @slips).any(it => it.name == slip.name) {
    fails Refusal.slip_used
  }

  // This comes first, so that a part that's repeated isn't taken for one that's too heavy.
  @check_ready_for_slip(slip.name)
  if slip.weighing.grams == 0 { fail Refusal.empty_tray }
  if slip.kind is :part and slip.weighing.grams > @out_or_lost() { fail Refusal.more_than_out }
  @slips.push(slip)
}

pub fn Job.record_return(edit self, weighing: Weighing, tolerance: Weight) {
  // Gold comes back once, and a return never arrives already signed off.
  claim succeeds == (old @return_tray is none)
  claim if succeeds {
    self == Job {
      ..old self,
      return_tray: Return { weighing, tolerance, limits_gain: true },
      signed_off: none,
    }
  } else {
    self == old self
  }

  if @return_tray is not none { fail Refusal.already_returned }
  @return_tray = Return { weighing, tolerance, limits_gain: true }
}

pub fn Job.sign_off(edit self, supervisor: Supervisor, at: Moment) {
  // A supervisor can close any held job and no other, and doing so changes no weight.
  claim succeeds == ((old self).status() is :held)
  claim if succeeds {
    self == Job { ..old self, signed_off: SignOff { supervisor: supervisor.name, at } }
      and @status() is :closed
  } else {
    self == old self
  }

  if @status() is not :held { fail Refusal.not_held }
  @signed_off = SignOff { supervisor: supervisor.name, at }
}
