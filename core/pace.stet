// Chooses how fast to animate, from the energy that's left.
import ./clock { ticks_per_day }
import ./energy { Energy }

// From fastest to slowest. A period is in ticks, and each one divides a minute.
pub table Rate | period: Int {
  fps_16       | 1
  fps_8        | 2
  fps_4        | 4
  fps_2        | 8
  fps_1        | 16
  every_2s     | 32
  every_4s     | 64
  every_15s    | 240
  every_minute | 960
}

pub type TicksLeft = Int where 1 <= it <= ticks_per_day

// A raised wrist gets a rate this many times what could be kept up all day, since it's seldom up.
const glance_boost = 16

// The energy that a rate would be allowed to use if it were kept up until midnight. `even_share` is
// what would be spare now if the day's spending had been even.
//
// With the wrist down, half of what's spare is saved for later glances. With it up, the boost stops
// once half of the even share has gone, so that one long look can't use up the evening's show.
pub fn budget(spare: Energy, even_share: Energy, is_watched: Bool) -> Int {
  if not is_watched { return spare / 2 }
  if has_boost(spare, even_share) { spare * glance_boost } else { spare }
}

pub fn has_boost(spare: i128, even_share: Energy) -> Bool { spare >= even_share / 2 }

// The fastest rate, up to the limit, whose frames until midnight fit in the budget. With none, the
// scenes pause.
pub fn choose_rate(budget: Int, frame_cost: Energy, ticks_left: TicksLeft, limit: Rate) -> Rate? {
  require budget >= 0

  claim if result is some(rate) {
    rate.period >= limit.period and fits(rate, budget, frame_cost, ticks_left)
  }

  claim every rate: Rate {
    if rate.period >= limit.period and fits(rate, budget, frame_cost, ticks_left) {
      result is some(chosen) and chosen.period <= rate.period
    }
  }

  frames = if frame_cost == 0 { ticks_left } else { budget / frame_cost }
  for rate in Rate.all {
    if rate.period >= limit.period and frames >= ticks_left.ceil_div(rate.period) { return rate }
  }

  none
}

spec fn fits(rate: Rate, budget: Int, frame_cost: Int, ticks_left: Int) -> Bool {
  ticks_left.ceil_div(rate.period) * frame_cost <= budget
}
