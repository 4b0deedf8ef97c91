// The slow clock that the hands, the figures and the chimes all share.

// Claims, spec functions and the tests' plain versions often write these out, as 16, 960, 1440 and
// 1_382_400. That keeps them independent of the code, so that a slip here can't change both.
pub const ticks_per_second = 16
pub const ticks_per_minute = 60 * ticks_per_second
pub const minutes_per_day = 24 * 60
pub const ticks_per_day = minutes_per_day * ticks_per_minute

// Ticks since some local midnight, which starts day 0. The limit is over 500,000 years away, and
// leaves room to add to a tick.
pub type Tick = Int where 0 <= it <= 1 << 48
pub type MinuteOfDay = Int where 0 <= it < minutes_per_day

// The tick at a time of day.
pub fn time(hour: Int, minute: Int, second: Int = 0, day: Int = 0) -> Tick {
  require 0 <= hour < 24, 0 <= minute < 60, 0 <= second < 60, 0 <= day < (1 << 48) / ticks_per_day

  day * ticks_per_day + (hour * 60 + minute) * ticks_per_minute + second * ticks_per_second
}

pub fn minute_of_day(tick: Tick) -> MinuteOfDay { tick / ticks_per_minute % minutes_per_day }
pub fn second_of_minute(tick: Tick) -> Int { tick / ticks_per_second % 60 }

// The first multiple of the period that's later than the tick.
pub fn next_multiple(tick: Tick, period: Int) -> Int {
  require 0 < period <= ticks_per_day

  tick - tick % period + period
}

expect time(0, 1, 2) == 992 and time(0, 0, day: 1) == 1_382_400
expect minute_of_day(time(23, 59, 59, day: 3)) == 1439 and second_of_minute(time(7, 8, 9) + 15) == 9
expect next_multiple(15, 16) == 16 and next_multiple(16, 16) == 32
