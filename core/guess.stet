// A watch's guess at what its next frame of animation will cost, from which it chooses its rate.
part of watch

// The guess is a moving average of about this many frames.
const frames_averaged = 8

// That many of the largest Energy.
type RecentCosts = Int where 0 <= it < frames_averaged * ((1 << 56) + 1)

type CostGuess {
  recent_costs: RecentCosts = 0,  // The average times frames_averaged, which keeps its fraction.
  last_cost: Energy = 0,          // That of the last frame that wasn't free.
  last_at: Tick = 0,
  is_wary: Bool,  // It started with less than half of its even share, and has yet to have a glance.
}

// It starts low, since a low guess brings more frames, and so is corrected sooner.
fn CostGuess.new(today: Day, start: Tick) -> CostGuess {
  proved require today.has_reached(start)

  // A day that can't cover its chimes and shows has no boost, but may have no share to be short of.
  CostGuess { is_wary: not today.has_boost(start) and today.even_share(start) / 2 > 0 }
}

// A low guess buys a glance a burst of frames and a hold of the second hand. A stuck wrist would
// get those from each new watch until nothing was left, so a wary one guesses high if its first
// glance has no boost.
fn CostGuess.note_wrist_up(edit self, today: Day, tick: Tick) {
  proved require today.has_reached(tick)

  if not @is_wary { return }
  @is_wary = false
  if today.has_boost(tick) { return }
  @recent_costs = frames_averaged * today.ledger.full_frame
  (@last_cost, @last_at) = (today.ledger.full_frame, tick)
}

fn CostGuess.note_frame(edit self, tick: Tick, cost: Energy) {
  @recent_costs += cost - @average()
  (@last_cost, @last_at) = (cost, tick)
}

// Between poses, a frame with nothing to draw says nothing about the next one's cost. After a whole
// still minute it counts, or a scene that has gone would keep the rate down.
fn CostGuess.note_free_frame(edit self, tick: Tick) {
  if @minutes_since_frame(tick) > 1 { @recent_costs -= @average() }
}

fn CostGuess.average(self) -> Energy { @recent_costs / frames_averaged }

// The last frame's cost, shared among the minutes that have begun since.
fn CostGuess.last_cost_per_minute(self, tick: Tick) -> Energy {
  @last_cost.ceil_div(max(1, @minutes_since_frame(tick)))
}

fn CostGuess.minutes_since_frame(self, tick: Tick) -> Int {
  tick / ticks_per_minute - @last_at / ticks_per_minute
}
