// Power on a logarithmic scale, in whole hundredths of a decibel. Everything that's decided from a
// level is then exact, and a change of gain only shifts every level by the same amount.

// The range has room for every positive F64, which run from -3,234 dB to 3,083 dB.
pub const silence = -330_000
pub const loudest = 310_000

pub type Level = Int where silence <= it <= loudest

// How far one level is above another.
pub type Rise = Int where 0 <= it <= loudest - silence

// A power of 0 has no logarithm, so it gets a level below that of any other.
pub fn level_of(power: F64) -> Level {
  (1000.0 * power.log10()).round().to_int_clamped(silence, loudest)
}

pub fn power_at(level: Int) -> F64 { F64(10).pow(F64(level) / 1000.0) }

pub fn decibels(hundredths: Int) -> F64 {
  claim if 0 <= hundredths <= 640_000 { 0.0 <= result <= 6401.0 }

  F64(hundredths) / 100.0
}

expect level_of(1.0) == 0 and level_of(2.0) == 301 and level_of(0.001) == -3000
expect level_of(0.0) == silence and level_of(F64.from_bits(1)) == -323_306
expect level_of(F64.max_value()) == 308_255
expect power_at(0) == 1.0 and power_at(silence) == 0.0 and level_of(power_at(-301)) == -301
expect decibels(-301) == -3.01
