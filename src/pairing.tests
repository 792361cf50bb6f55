// This lets other modules' tests record a weight without a scale.
pub fn fake_weighing(grams: Weight) -> Weighing {
  Weighing { grams, scale: "left", tare: 1, reading: 1, clerk: "ann", at: Moment.epoch() }
}
