// A session's use of one scale. It ends with the session, or when the scale disconnects.
must not panic

import ./refusal { Refusal }
import ./values { ScaleGrams, ScaleName, TareNumber }

pub type Tare = untared | requested(TareNumber) | confirmed(TareNumber)

pub fn Tare.number(self) -> TareNumber? {
  match self {
    :untared => none
    :requested(number) | :confirmed(number) => number
  }
}

// A scale marks each reading with the tare that it was taken after. That, and not the order in
// which lines arrive, is how a delayed reading is told from a fresh one.
pub data Reading { tare: TareNumber, number: Int, grams: ScaleGrams, is_stable: Bool }

pub type Pairing {
  pub readonly scale: ScaleName,
  pub readonly tare: Tare = :untared,
  pub readonly latest: Reading? = none,
}
  // A session never holds a reading unless it follows the current tare, and that's been confirmed.
  claim if @latest is some(reading) { @tare == :confirmed(reading.tare) }

pub Pairing is Equal

pub fn Pairing.new(scale: ScaleName) -> Pairing { Pairing { scale } }

// The number has to be one that has never been used, as `State.next_tare` gives.
pub fn Pairing.request_tare(edit self, number: TareNumber) {
  @latest = none
  @tare = :requested(number)
}

// Confirming the same tare again changes nothing.
pub fn Pairing.confirm_tare(edit self, number: TareNumber) {
  if @tare.number() != some(number) { fail Refusal.stale_tare }
  @tare = :confirmed(number)
}

pub fn Pairing.accept(edit self, reading: Reading) {
  // A reading is accepted exactly when it follows the confirmed tare, and is the newest so far.
  claim succeeds
    == (old @tare == :confirmed(reading.tare)
      and (old @latest is none or (old @latest is some(last) and last.number < reading.number)))
  claim if succeeds { self == Pairing { ..old self, latest: reading } } else { self == old self }

  if @tare.number() != some(reading.tare) { fail Refusal.stale_tare }
  if @tare is not :confirmed(_) { fail Refusal.not_tared }
  if @latest is some(latest) and reading.number <= latest.number { fail Refusal.out_of_order }
  @latest = reading
}
