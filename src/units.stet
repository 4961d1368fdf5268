// The quantities that the library counts in. All are exact, and a watt for a millisecond is a
// millijoule. The upper limits only keep that product within 64 bits.

pub const max_watts = 1_000_000_000
pub const max_slice_ms = 1_000_000_000

pub type Watts = Int where 0 <= it <= max_watts
pub type Millis = Int where it >= 0
pub type SliceMs = Int where 1 <= it <= max_slice_ms

// A reading from one of the battery's sensors.
pub type Reading = Decimal(3)
pub type Percent = Reading where 0 <= it <= 100
pub type Celsius = Reading where -273.15 <= it <= 1_000_000
