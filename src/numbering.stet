// Gives each interval the one number that every module knows it by. The first timestamp's is 0,
// and those before it are negative, so lines can count in interval 0 before there's any timestamp.
import ./units { Period }

pub type IntervalNumber = Int

// An interval begins a whole number of lengths from the start of 1970.
type LengthsFrom1970 = Int where -(1 << 59) <= it <= 1 << 59

pub type Numbering {
  pub readonly length: Period,
  origin: LengthsFrom1970? = none,  // where interval 0 begins, once there has been a timestamp
}

pub spec fn Numbering.is_fixed(self) -> Bool { @origin is not none }

// The number that this timestamp's interval would get, if it were read next.
pub spec fn Numbering.due_number(self, timestamp: Moment) -> IntervalNumber {
  origin = @origin else return 0
  timestamp.micros().floor_div(@length.micros()) - origin
}

pub fn Numbering.new(length: Period) -> Numbering { Numbering { length } }

pub fn Numbering.number_of(edit self, timestamp: Moment) -> IntervalNumber {
  claim result == (old self).due_number(timestamp) and -(1 << 60) <= result <= 1 << 60

  // The first timestamp fixes the numbers for good.
  claim @is_fixed() and result == @due_number(timestamp)
  claim if (old self).is_fixed() { self == old self }

  from_1970 = timestamp.micros().floor_div(@length.micros())
  if @origin is some(origin) { return from_1970 - origin }
  @origin = from_1970
  0
}
