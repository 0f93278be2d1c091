// The clock and the dimensions. Lengths are whole micrometers and times are whole ticks, so every
// run is exact.
pub const ticks_per_second = 100
pub const millimeter = 1000
pub const cell_length = 180 * millimeter

// How far each wheel rolls in a quarter turn on the spot, with the wheels 72 mm apart.
pub const quarter_turn = 56_549

// In micrometers a tick, each tick, which is the same as hundredths of a m/s². With less than the
// lowest, a route's time wouldn't fit in 16 bits. The highest keeps a tick's travel under a cell.
pub type Acceleration = u16 where 50 <= it <= 5000
