// A session's use of one scale. It ends with the session, or when the scale disconnects.
must not panic

import ./values { ScaleName }

pub type Pairing { pub readonly scale: ScaleName }

pub Pairing is Equal

pub fn Pairing.new(scale: ScaleName) -> Pairing { Pairing { scale } }
