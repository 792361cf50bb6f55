// A session's use of one scale. It ends with the session, or when the scale disconnects.
must not panic

import bytes { Bytes }
import ./refusal { Refusal }
import ./values { Name, ScaleGrams, ScaleName, TareNumber, Weight }

pub type Tare = untared | requested(TareNumber) | confirmed(TareNumber)

pub fn Tare.number(self) -> TareNumber? {
  match self {
    :untared => none
    :requested(number) | :confirmed(number) => number
  }
}

// A scale marks each reading with the tare that it was taken after. That, and not the order in
// which lines arrive, is how a delayed reading is told from a fresh one.
pub data Reading { tare: TareNumber, number: Int, grams: ScaleGrams, is_stable: Bool }

pub type Pairing {
  pub readonly scale: ScaleName,
  pub readonly tare: Tare = :untared,
  pub readonly latest: Reading? = none,
}
  // A session never holds a reading unless it follows the current tare, and that's been confirmed.
  claim if @latest is some(reading) { @tare == :confirmed(reading.tare) }

pub Pairing is Equal

pub fn Pairing.new(scale: ScaleName) -> Pairing { Pairing { scale } }

// The number has to be one that has never been used, as `State.next_tare` gives.
pub fn Pairing.request_tare(edit self, number: TareNumber) {
  @latest = none
  @tare = :requested(number)
}

// Confirming the same tare again changes nothing.
pub fn Pairing.confirm_tare(edit self, number: TareNumber) {
  if @tare.number() != some(number) { fail Refusal.stale_tare }
  @tare = :confirmed(number)
}

pub fn Pairing.accept(edit self, reading: Reading) {
  // A reading is accepted exactly when it follows the confirmed tare, and is the newest so far.
  claim succeeds
    == (old @tare == :confirmed(reading.tare)
      and (old @latest is none or (old @latest is some(last) and last.number < reading.number)))
  claim if succeeds { self == Pairing { ..old self, latest: reading } } else { self == old self }

  if @tare.number() != some(reading.tare) { fail Refusal.stale_tare }
  if @tare is not :confirmed(_) { fail Refusal.not_tared }
  if @latest is some(latest) and reading.number <= latest.number { fail Refusal.out_of_order }
  @latest = reading
}

// A weight that counts, with the reading that it came from. Only `Pairing.weigh` creates one.
pub type Weighing {
  pub readonly grams: Weight,
  pub readonly scale: ScaleName,
  pub readonly tare: TareNumber,
  pub readonly reading: Int,
  pub readonly clerk: Name,
  pub readonly at: Moment,
}

pub Weighing is Bytes, Equal

// Says that the weighing is this scale's latest reading, which is stable and follows the current
// tare.
pub spec fn Pairing.is_source_of(self, weighing: Weighing) -> Bool {
  weighing.scale == @scale
    and @tare == :confirmed(weighing.tare)
    and @latest == some(Reading {
      tare: weighing.tare,
      number: weighing.reading,
      grams: weighing.grams,
      is_stable: true,
    })
}

// `grams` is the weight that the clerk saw. The empty tray gives stable readings too, so without
// that, a clerk who was quicker than the scale would record nothing as the job's weight.
pub fn Pairing.weigh(self, grams: Weight, clerk: Name, at: Moment) -> Weighing {
  // A weight counts exactly when it's the scale's latest reading, and that's stable.
  claim succeeds == (@latest is some(reading) and reading.is_stable and reading.grams == grams)

  claim if succeeds {
    @is_source_of(result) and result.clerk == clerk and result.at == at
  }

  if @tare is not :confirmed(_) { fail Refusal.not_tared }
  reading = @latest else fail Refusal.no_reading
  if not reading.is_stable { fail Refusal.settling }
  if reading.grams != grams { fail Refusal.weight_differs }
  Weighing { grams, scale: @scale, tare: reading.tare, reading: reading.number, clerk, at }
}
