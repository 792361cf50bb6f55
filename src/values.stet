// Names and weights. Each one's range is part of its type, so it's checked once, where it's read.
must not panic

// Weights are exact, to the milligram.
pub type Grams = Decimal(3)

// A tonne is far more than any bench scale can take.
pub const max_grams: Grams = 1_000_000

pub type Weight = Grams where 0 <= it <= max_grams

// A scale shows less than zero when its tray is lifted off.
pub type ScaleGrams = Grams where -max_grams <= it <= max_grams

// No two tares have the same number, so a number says exactly which tare a reading follows.
pub type TareNumber = distinct Int

pub type Name = Text where is_name(it)
pub type JobId = distinct Text where is_name(Str(it))
pub type ScaleName = distinct Text where is_name(Str(it))

// A name is always one word of the protocol, and is safe to print.
fn is_name(text: Str) -> Bool {
  1 <= text.size <= 64
    and text.bytes.all(c => c is 'a'..='z' | 'A'..='Z' | '0'..='9' | '-' | '_' | '.' | '/')
}
