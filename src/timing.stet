// The bus's timing. Every time in this program is in nanoseconds, and every rate in bits a second.

pub const microsecond = 1_000
pub const millisecond = 1_000_000
pub const second = 1_000_000_000

pub const nominal_rate = 20_000
pub const nominal_bit = second / nominal_rate

// The clock tolerance. Every bit of a reply is sent at a rate between these two, and its longest
// bit is at most `max_wander_percent` longer than its shortest.
pub const min_rate = 18_000
pub const max_rate = 22_000
pub const max_wander_percent = 5

// How far a measured rate can be from the true one. Even on a clean wire an edge may be timed a
// quarter of a microsecond out, and a rate is taken over as few as eight bits.
const max_rate_error = 30

// Whether a sender within the tolerance could be measured at this rate.
pub fn is_rate_allowed(measured: Int) -> Bool {
  min_rate - max_rate_error <= measured <= max_rate + max_rate_error
}

// A poll opens with a break, which is longer than any low in a reply, even one at half the rate.
pub const break_bits = 30

// The pause after a break, and before a reply.
pub const pause_bits = 2

// How long the tester waits for a reply to begin. It has to stay shorter than any reply: then a
// short that hides a whole reply also spoils the echo of the probe that follows it.
pub const reply_timeout = 24 * nominal_bit

// After this long high, a reply is over, even if it's both slow and garbled.
pub const quiet_time = 50 * nominal_bit

// A wire that's still low this long after its release is being held there.
pub const rise_timeout = 24 * nominal_bit

// A run ends with the wire held low for this long, and then left high for as long, which is 50 ms.
// A short that comes back that often can't hide among the replies.
pub const watch_bits = 1_000

// A sound wire follows its driver within this time.
pub const max_lag = 10 * microsecond
