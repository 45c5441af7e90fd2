// Volumes of water, and how far a meter's reading of one may be from the truth.
import decimal

const places = 3
const unit = 1000

// A number of thousandths of the operator's unit. It's whole, so that sums are exact.
pub type Volume = i128

// A trillion units keeps the product of two sums of volumes well inside an i128.
const max_reading = 1_000_000_000_000 * unit

pub type Reading = Int where -max_reading <= it <= max_reading
pub type Margin = Int where 0 <= it <= max_reading

// A share of a reading, in thousandths of a percent.
const whole_share = 100 * unit
pub type Share = Int where 0 <= it <= whole_share

pub data Tolerance { share: Share = 0, margin: Margin = 0 }

// The volumes that a reading could stand for, including both ends.
pub data Band { low: Volume, high: Volume } where low <= high

pub fn parse_reading(text: Str) -> Reading? { Reading.of(try decimal.read(text, places)) }

// Reads "2%", "15" or "2% + 15".
pub fn parse_tolerance(text: Str) -> Tolerance? {
  (first, second) = text.cut('+')
  if second is some(margin) {
    return Tolerance { share: try parse_share(first), margin: try parse_margin(margin) }
  }

  if parse_share(first) is some(share) { return Tolerance { share } }
  Tolerance { margin: try parse_margin(first) }
}

fn parse_share(text: Str) -> Share? {
  number = try text.trim().strip_suffix("%")
  Share.of(try decimal.read(number.trim(), places))
}

fn parse_margin(text: Str) -> Margin? { Margin.of(try decimal.read(text.trim(), places)) }

pub fn Tolerance.band(self, reading: Reading) -> Band {
  // The band is centered on the reading. Its reach is the margin plus the share, rounded up to a
  // thousandth so that rounding never accuses a meter.
  claim result.high - reading == reading - result.low
  claim 0 <= (result.high - reading - @margin) * whole_share - reading.abs() * @share < whole_share

  reach = (i128(reading.abs()) * @share + whole_share - 1) / whole_share + @margin
  Band { low: reading - reach, high: reading + reach }
}

pub fn Band.has(self, volume: Volume) -> Bool { @low <= volume <= @high }

pub fn Band.reversed(self) -> Band { Band { low: -@high, high: -@low } }

// Reversing a reading's band is the same as entering the reading with the opposite sign.
pub proof fn band_of_opposite(tolerance: Tolerance, reading: Reading) {
  claim tolerance.band(-reading) == tolerance.band(reading).reversed()
}

// Whether the band's middle is a whole number of thousandths, as a reading is.
pub spec fn Band.is_centered(self) -> Bool { (@high - @low) % 2 == 0 }

pub fn Band.middle(self) -> Volume {
  claim if @is_centered() { 2 * result == @low + @high }

  @low + @reach()
}

pub fn Band.reach(self) -> Volume {
  claim if @is_centered() { 2 * result == @high - @low }

  (@high - @low) / 2
}

pub fn text(volume: Volume) -> Text { decimal.text(volume, places) }
