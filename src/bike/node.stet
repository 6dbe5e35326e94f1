// A simulated part: a cheap oscillator, one timer, and a pin. It calibrates itself on the sync
// pattern of each request, and answers the requests that have its address.
import random
import /src/frame { Address, Body, Message }
import /src/timing

pub type RatePercent = Int where -50 <= it <= 100, "must be from -50 to 100"
pub type DriftPercent = Int where -20 <= it <= 20, "must be from -20 to 20"

pub type Defect =
  | dead
  | flaky                // It misses about half of its polls.
  | wrong_bits           // One bit of each reply is wrong.
  | rate(RatePercent)    // It answers this much faster than it calibrated for.
  | drift(DriftPercent)  // It speeds up by this much in the course of each reply.

// The oscillator should tick once a microsecond. These are its errors, as fractions.
const max_factory_error = 0.14
const max_change_between_polls = 0.01
const max_drift_in_reply = 0.02
const max_jitter = 0.003

// A low this long, by the part's uncalibrated clock, is a break.
const break_ticks = 24 * timing.nominal_bit / timing.microsecond

// The sync pattern's four falling edges and the start bit's span eight bits, however slowly the
// wire rises.
const sync_falls = frame.sync_bits / 2 + 1

type State =
  | idle
  | syncing(falls: Int, first_fall: Int)
  | sampling(position: Int, body: Body)
  | sending(position: Int, body: Body)

pub type Node {
  address: Address,
  message: Message,
  defects: List<Defect>,
  rng: random.Rng,
  factory_speed: F64,
  speed: F64,
  ticks_per_bit: Int = timing.nominal_bit / timing.microsecond,
  reply_drift: F64 = 0.0,
  state: State = :idle,
  last_fall: Int = 0,
  wakes_at: Int? = none,
  pub readonly is_pulling: Bool = false,
}

fn error_within(edit rng: random.Rng, limit: F64) -> F64 { limit * (2.0 * rng.float() - 1.0) }

fn nearest(number: F64) -> Int {
  number.round().to_int() else panic("every time here is finite")
}

pub fn Node.new(
  address: Address,
  message: Message,
  take defects: List<Defect>,
  take rng: random.Rng,
) -> Node {
  speed = 1.0 + error_within(edit rng, max_factory_error)
  Node { address, message, defects, rng, factory_speed: speed, speed }
}

fn Node.ticks_in(self, time: Int) -> Int { nearest(F64(time) * @speed / F64(timing.microsecond)) }

// How long a count of bits really takes, by the part's calibrated clock.
fn Node.time_of(self, bits: F64) -> Int {
  nearest(bits * F64(@ticks_per_bit * timing.microsecond) / @speed)
}

// When the part's timer is due, or the deadline if that's sooner.
pub fn Node.next_event(self, deadline: Int) -> Int { min(@wakes_at else deadline, deadline) }

pub fn Node.hear_edge(edit self, now: Int, is_high: Bool) {
  if not is_high { @last_fall = now }
  if @state is :sending(_, _) { return }

  if is_high and @ticks_in(now - @last_fall) >= break_ticks {
    @speed = @factory_speed + error_within(edit @rng, max_change_between_polls)
    @state = :syncing(0, now)
    @wakes_at = none
  } else if not is_high and @state is :syncing(falls, first_fall) {
    @state = :syncing(falls + 1, if falls == 0 { now } else { first_fall })
    if falls + 1 == sync_falls { @calibrate(now, now - first_fall) }
  }
}

fn Node.calibrate(edit self, now: Int, sync_time: Int) {
  @ticks_per_bit = (@ticks_in(sync_time) + frame.sync_bits / 2) / frame.sync_bits
  @state = :sampling(0, u64.max_value())
  @wakes_at = now + @time_of(0.5)
}

// Runs the part's timer, if it's due.
pub fn Node.advance(edit self, now: Int, is_high: Bool) {
  if @wakes_at != now { return }
  @wakes_at = none
  match replace(edit @state, :idle) {
    :sampling(position, body) => {
      @take_sample(now, position, if is_high { body } else { body ^ (u64(1) << position) })
    }
    :sending(position, body) => @send_bit(now, position, body)
    :idle | :syncing(_, _) => panic("only sampling and sending set the timer")
  }
}

fn Node.take_sample(edit self, now: Int, position: Int, body: Body) {
  if position + 1 < frame.request_bits {
    @state = :sampling(position + 1, body)
    @wakes_at = now + @time_of(1.0)
  } else if body == frame.encode_request(@address) {
    @plan_reply(now)
  }
}

fn Node.plan_reply(edit self, now: Int) {
  if @defects.has(:dead) or (@defects.has(:flaky) and @rng.chance(0.5)) { return }
  var body = frame.encode_reply(@message)
  if @defects.has(:wrong_bits) { body ^= u64(1) << (1 + @rng.below(frame.reply_bits - 2)) }

  @reply_drift = error_within(edit @rng, max_drift_in_reply)
  @state = :sending(0, body)
  latency = 2.0 * @rng.float()
  @wakes_at = now + @time_of(F64(timing.pause_bits) + latency)
}

fn Node.send_bit(edit self, now: Int, position: Int, body: Body) {
  @is_pulling = not frame.is_high(body, position)
  last = frame.sync_bits + frame.reply_bits - 1
  if position == last { return }

  pace = @pace(F64(position) / F64(last)) * (1.0 + error_within(edit @rng, max_jitter))
  @state = :sending(position + 1, body)
  @wakes_at = now + @time_of(1.0 / pace)
}

// The part's rate as a multiple of the calibrated one, when it's a fraction of the way through a
// reply. If a defect is listed twice, the last one counts.
fn Node.pace(self, progress: F64) -> F64 {
  var offset = 0.0, drift = @reply_drift
  for defect in @defects {
    if defect is :rate(percent) { offset = F64(percent) / 100.0 }
    if defect is :drift(percent) { drift = F64(percent) / 100.0 }
  }

  (1.0 + offset) * (1.0 + drift * progress)
}
