// The bus's timing. Every time in this program is in nanoseconds, and every rate in bits a second.

pub const microsecond = 1_000
pub const millisecond = 1_000_000
pub const second = 1_000_000_000

pub const nominal_rate = 20_000
pub const nominal_bit = second / nominal_rate

// The clock tolerance. Every bit of a reply is sent at a rate between these two, and its longest
// bit is at most `max_wander_percent` longer than its shortest.
pub const min_rate = 18_000
pub const max_rate = 22_000
pub const max_wander_percent = 5

pub fn is_rate_allowed(rate: Int) -> Bool { min_rate <= rate <= max_rate }
