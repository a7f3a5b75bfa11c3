// The kinds of number that many modules use.

pub type Count = Int where it >= 0  // of intervals

// These two limits are far above any real use. They keep the arithmetic on shares from overflowing.
pub type ByteCount = Int where 0 <= it <= 1_000_000_000_000_000
pub type Weight = Int where 1 <= it <= 1_000_000_000

pub type Period = Duration where it > 0s
pub type Delay = Duration where it >= 0s
