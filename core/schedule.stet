// Chooses the tick in each of a rate's periods at which its frame is drawn.
//
// Evenly spaced frames would always catch a loop of a round length in the same pose, so they're
// scattered. The pattern depends only on the clock, and repeats each hour, which lets the tests try
// all of it against every loop.
import random
import ./clock { ticks_per_minute }
import ./pace { Rate }

const pattern_ticks = 60 * ticks_per_minute

// Most seeds leave some loop standing still. This is the first that passes schedule.tests.
const seed = 1

// The tick of the frame in the period that this tick is in.
//
// It picks one of the next faster rate's periods inside this one, and so on down to a tick. So a
// rate's frames are among those of every faster rate, and no change of rate can step around them.
pub fn frame_tick(rate: Rate, tick: Int) -> Int {
  require 0 <= tick < 1 << 62

  claim tick - tick % rate.period <= result < tick - tick % rate.period + rate.period

  spec period_start = tick - tick % rate.period

  var start = tick - tick % rate.period, period = rate.period
  for i, faster in reverse Rate.all[..Int(rate)] {
    invariant period == Rate.all[i].period and start % period == 0
    invariant period_start <= start and start + period <= period_start + rate.period

    first = start.ceil_div(faster.period)
    choices = (start + period) / faster.period - first
    var rng = random.stream(seed, period * pattern_ticks + start % pattern_ticks)
    start = (first + Int(rng.next() % u64(choices))) * faster.period
    period = faster.period
  }

  start
}

// The first of a rate's frames that's at this tick or later.
pub fn first_frame_from(rate: Rate, tick: Int) -> Int {
  require 0 <= tick < 1 << 61

  claim result >= tick

  frame = frame_tick(rate, tick)
  if frame >= tick { frame } else { frame_tick(rate, tick + rate.period) }
}
