// A session's use of one scale. It ends with the session, or when the scale disconnects.
must not panic

import ./refusal { Refusal }
import ./values { ScaleName, TareNumber }

pub type Tare = untared | requested(TareNumber) | confirmed(TareNumber)

pub fn Tare.number(self) -> TareNumber? {
  match self {
    :untared => none
    :requested(number) | :confirmed(number) => number
  }
}

pub type Pairing { pub readonly scale: ScaleName, pub readonly tare: Tare = :untared }

pub Pairing is Equal

pub fn Pairing.new(scale: ScaleName) -> Pairing { Pairing { scale } }

// The number has to be one that has never been used, as `State.next_tare` gives.
pub fn Pairing.request_tare(edit self, number: TareNumber) { @tare = :requested(number) }

// Confirming the same tare again changes nothing.
pub fn Pairing.confirm_tare(edit self, number: TareNumber) {
  if @tare.number() != some(number) { fail Refusal.stale_tare }
  @tare = :confirmed(number)
}
