// A session's use of one scale. It ends with the session, or when the scale disconnects.
must not panic

import bytes { Bytes }
import ./refusal { Refusal }
import ./values { Grams, Name, ScaleGrams, ScaleName, TareNumber, Weight }

// A settling reading that's no further than this from the last stable one is only a flicker.
const max_flicker: Grams = 0.002

pub type Tare = untared | requested(TareNumber) | confirmed(TareNumber)

pub fn Tare.number(self) -> TareNumber? {
  match self {
    :untared => none
    :requested(number) | :confirmed(number) => number
  }
}

// A scale marks each reading with the tare that it was taken after. That, and not the order in
// which lines arrive, is how a delayed reading is told from a fresh one.
pub data Reading { tare: TareNumber, number: Int, grams: ScaleGrams, is_stable: Bool }

// Tares are numbered from 1, so a line that's marked with a lower number wasn't just delayed.
pub fn is_earlier_tare(marked: TareNumber, current: TareNumber) -> Bool {
  1 <= Int(marked) < Int(current)
}

// This has its own copy of the limit, so that a slip in `max_flicker` can't change the claims too.
pub spec fn is_near(a: Grams, b: Grams) -> Bool { -0.002 <= a - b <= 0.002 }

// Says what the steady reading is once this one is accepted, given what it was before.
pub spec fn Reading.steady_after(self, before: Reading?) -> Reading? {
  if @is_stable { return self }
  if before is some(stable) and is_near(@grams, stable.grams) { before } else { none }
}

// The last reading that was accepted since the tare. One that's withdrawn has no weight left to
// record, but later readings still have to be numbered above it.
pub type Latest = nothing | standing(Reading) | withdrawn(tare: TareNumber, number: Int)

fn Latest.number(self) -> Int? {
  match self {
    :nothing => none
    :standing(reading) => reading.number
    :withdrawn(_, number) => number
  }
}

// Says that this number is higher than the last that was accepted, withdrawn or not.
pub spec fn Latest.is_before(self, number: Int) -> Bool {
  match self {
    :nothing => true
    :standing(last) => last.number < number
    :withdrawn(_, last) => last < number
  }
}

pub type Pairing {
  pub readonly scale: ScaleName,
  pub readonly tare: Tare = :untared,
  pub readonly latest: Latest = :nothing,

  // The reading that RECORD may take. It's the last stable one, while only flickers have followed.
  pub readonly steady: Reading? = none,
}
  // A session never holds a reading unless it follows the current tare, and that's been confirmed.
  claim if @latest is :standing(reading) { @tare == :confirmed(reading.tare) }
  claim if @latest is :withdrawn(number, _) { @tare == :confirmed(number) }
  // A stable latest reading is always the steady one.
  claim if @latest is :standing(reading) and reading.is_stable { @steady == some(reading) }
  // A steady reading is stable and follows the current tare, and the scale still shows about that
  // weight. So there's none after a new tare or a withdrawal.
  claim if @steady is some(stable) {
    stable.is_stable
      and @tare == :confirmed(stable.tare)
      and @latest is :standing(reading)
      and stable.number <= reading.number
      and is_near(reading.grams, stable.grams)
  }

pub Pairing is Equal

pub fn Pairing.new(scale: ScaleName) -> Pairing { Pairing { scale } }

// The number has to be one that has never been used, as `State.next_tare` gives.
pub fn Pairing.request_tare(edit self, number: TareNumber) {
  @latest = :nothing
  @steady = none
  @tare = :requested(number)
}

// Confirming the same tare again changes nothing.
pub fn Pairing.confirm_tare(edit self, number: TareNumber) {
  if @tare.number() != some(number) { fail Refusal.stale_tare }
  @tare = :confirmed(number)
}

pub fn Pairing.accept(edit self, reading: Reading) {
  // A reading is accepted exactly when it follows the confirmed tare, and is the newest so far.
  claim succeeds
    == (old @tare == :confirmed(reading.tare) and (old @latest).is_before(reading.number))
  claim if succeeds {
    self == Pairing {
      ..old self,
      latest: :standing(reading),
      steady: reading.steady_after(old @steady),
    }
  } else {
    self == old self
  }

  if @tare.number() != some(reading.tare) { fail Refusal.stale_tare }
  if @tare is not :confirmed(_) { fail Refusal.not_tared }
  if @latest.number() is some(last) and reading.number <= last { fail Refusal.out_of_order }
  @latest = :standing(reading)
  if reading.is_stable {
    @steady = reading
  } else if @steady is some(stable) and (reading.grams - stable.grams).abs() > max_flicker {
    @steady = none
  }
}

// The bad line may have been the tray moving, so a stable reading from before a flicker goes too.
pub fn Pairing.withdraw(edit self) {
  @steady = none
  if @latest is :standing(reading) { @latest = :withdrawn(reading.tare, reading.number) }
}

// A weight that counts, with the reading that it came from. Only `Pairing.weigh` creates one.
pub type Weighing {
  pub readonly grams: Weight,
  pub readonly scale: ScaleName,
  pub readonly tare: TareNumber,
  pub readonly reading: Int,
  pub readonly clerk: Name,
  pub readonly at: Moment,
}

pub Weighing is Bytes, Equal

// Says that the weighing is this scale's steady reading, which is stable and follows the current
// tare.
pub spec fn Pairing.is_source_of(self, weighing: Weighing) -> Bool {
  weighing.scale == @scale
    and @tare == :confirmed(weighing.tare)
    and @steady == some(Reading {
      tare: weighing.tare,
      number: weighing.reading,
      grams: weighing.grams,
      is_stable: true,
    })
}

// `grams` is the weight that the clerk saw. The empty tray gives stable readings too, so without
// that, a clerk who was quicker than the scale would record nothing as the job's weight.
pub fn Pairing.weigh(self, grams: Weight, clerk: Name, at: Moment) -> Weighing {
  // A weight counts exactly when it's the steady reading's.
  claim succeeds == (@steady is some(stable) and stable.grams == grams)

  claim if succeeds {
    @is_source_of(result) and result.clerk == clerk and result.at == at
  }

  if @tare is not :confirmed(_) { fail Refusal.not_tared }
  if @latest is not :standing(_) { fail Refusal.no_reading }
  reading = @steady else fail Refusal.settling
  if reading.grams != grams { fail Refusal.weight_differs }
  Weighing { grams, scale: @scale, tare: reading.tare, reading: reading.number, clerk, at }
}
