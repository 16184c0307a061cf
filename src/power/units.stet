// The quantities in a crew's paperwork. Each range is far wider than any stage needs, and is there
// so that the arithmetic stays exact.

// Its `units` are milliamps.
pub type Amps = Decimal(3)

pub type RatedAmps = Amps where 0 < it <= 100_000
pub type Volts = Int where 10 <= it <= 1000
pub type Watts = Decimal(1) where 0 <= it <= 1_000_000
pub type PowerFactor = Decimal(3) where 0.1 <= it <= 1
pub type Percent = Int where 0 <= it <= 100
pub type TrimPercent = Int where 1 <= it <= 99
pub type DropPercent = Decimal(2)
pub type DropLimit = DropPercent where 0 <= it < 100
pub type Celsius = Int where -273 <= it <= 1000
pub type Count = Int where it >= 1

// In feet or in meters, as long as a rig's lengths and resistances agree.
pub type Length = Decimal(2) where 0 < it <= 100_000
pub type OhmsPer1000 = Decimal(4) where 0 < it <= 1000
