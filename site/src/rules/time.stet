// Time is counted in whole microseconds, so that "the same instant" is exact and not just close.
pub type Micros = Int
pub const second: Micros = 1_000_000

pub fn seconds(time: Micros) -> F64 { F64(time) / F64(second) }

pub fn micros(time: F64) -> Micros { (time * F64(second)).round().to_int_clamped() }

pub fn in_seconds(time: Micros) -> Text { "{seconds(time).to_fixed(2)} s" }
