// How closely weights are shown. Everything is worked out to the pound, and is rounded only as it's
// put into words.
import ./words

pub type Precision = exact | rounded

// The figure that's shown for a weight, a gain or a loss.
pub fn Precision.figure(self, weight: Int) -> Int {
  claim if self == :exact or -100 < weight < 100 { result == weight }

  // It's the nearest hundred, and 50 goes away from zero.
  claim if self == :rounded and weight >= 100 { result % 100 == 0 and -50 < result - weight <= 50 }
  claim if self == :rounded and weight <= -100 { result % 100 == 0 and -50 <= result - weight < 50 }

  // No weight reads as nothing, and no gain reads as a loss or a loss as a gain.
  claim (result > 0) == (weight > 0) and (result < 0) == (weight < 0)

  if self == :exact or weight.abs() < 100 { return weight }
  size = (weight.abs() + 50) / 100 * 100
  if weight < 0 { -size } else { size }
}

// The lighter of two loads never reads as the heavier.
claim every precision: Precision, lighter: Int, heavier: Int {
  if lighter <= heavier { precision.figure(lighter) <= precision.figure(heavier) }
}

// What stands between two weights and their total. Each is rounded by itself, so the figures may
// not add up though the weights do.
pub fn Precision.equals_sign(self, first: Int, second: Int) -> Str {
  if @figure(first) + @figure(second) == @figure(first + second) { "=" } else { "≈" }
}

pub fn Precision.number(self, weight: Int) -> Text { words.number(@figure(weight)) }
pub fn Precision.pounds(self, weight: Int) -> Text { words.pounds(@figure(weight)) }
pub fn Precision.signed(self, change: Int) -> Text { words.signed(@figure(change)) }
