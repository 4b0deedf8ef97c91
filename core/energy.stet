// One day's energy. What the hands may need before midnight is set aside first, then what the
// chimes will, then the shows' prices, and animation gets only what's left after them all. Nothing
// is set aside for requests, which may take what later chimes and shows were to have.
import ./bitmap { Extent }
import ./clock { Tick, minutes_per_day, ticks_per_day, ticks_per_minute }

// An amount in any one unit, such as nanojoules.
pub type Energy = Size

// The most that some shows could cost. It can be far more than any allowance, but a day's never
// comes near this bound.
pub type Price = i128 where 0 <= it <= 1 << 101

// What the hardware spends, in the same unit as the allowance.
pub data Costs {
  sleep_per_tick: u32,  // Always paid. It covers the clock, the wrist sensor and the idle screen.
  frame: u32,           // Waking to draw, and starting a transfer.
  draw_row: u32,        // Drawing a row and comparing it.
  send_row: u32,
  sound_per_tick: u32,
}

// A frame with nothing to draw never starts, so it's free.
pub fn frame_cost(costs: Costs, rows_drawn: Size, rows_sent: Size) -> Energy {
  require rows_sent <= rows_drawn <= 65_535

  if rows_drawn == 0 { return 0 }
  costs.frame + rows_drawn * Int(costs.draw_row) + rows_sent * Int(costs.send_row)
}

// The most rows that a frame can draw and be sure to cost no more than the limit.
pub fn rows_within(costs: Costs, limit: Energy, height: Extent) -> Size {
  claim result <= height
  claim result == height or frame_cost(costs, result + 1, result + 1) > limit
  claim every drawn in 0..=result {
    every sent in 0..=drawn { frame_cost(costs, drawn, sent) <= limit }
  }

  if frame_cost(costs, height, height) <= limit { return height }
  if limit < costs.frame { return 0 }
  (limit - costs.frame) / (Int(costs.draw_row) + costs.send_row)
}

// What keeping time is sure to get by on: a day of sleep, and a full redraw each minute.
pub fn least_allowance(costs: Costs, height: Extent) -> Int {
  ticks_per_day * Int(costs.sleep_per_tick) + minutes_per_day * frame_cost(costs, height, height)
}

// Where a day's energy has gone so far. It's all that a watch hands on to the one that replaces it.
pub data Account {
  day: Size,
  allowance: Energy,
  sleep: Energy = 0,
  hands: Energy = 0,  // The frames that keep the hour and minute hands right.
  chimes: Energy = 0,
  animation: Energy = 0,  // The figures that aren't featured, and the second hand.
  shows: Energy = 0,
  buzzer_ticks: u32 = 0,  // How many are left of the chime that's playing, rests included.
}

pub fn Account.spent(self) -> Int { @sleep + @hands + @chimes + @animation + @shows }
pub fn Account.left(self) -> Int { @allowance - @spent() }

// An earlier day's is over and done with, but a later day's only means that the clock was set back.
internal fn Account.is_over_by(self, tick: Tick) -> Bool { @day < tick / ticks_per_day }

// The spending that a watch carries on from the one that it replaces.
//
// The buzzer's count falls with each tick, and a ledger doesn't follow the clock, so a copy in its
// account would go stale. That always says 0. The watch keeps the tick at which the buzzer is free,
// and Works.account_at puts the real count in each account that goes out.
fn carried(previous: Account?, from: Tick) -> Account? {
  account = try previous
  if account.is_over_by(from) { none } else { Account { ..account, buzzer_ticks: 0 } }
}

// The least allowance that keeps time from this tick, for the rest of its day and on every other.
pub fn allowance_needed(costs: Costs, height: Extent, from: Tick, previous: Account?) -> Int {
  ticks = ticks_per_day - from % ticks_per_day
  today = (carried(previous, from)?.spent() else 0)
    + ticks * Int(costs.sleep_per_tick)
    + ticks.ceil_div(ticks_per_minute) * frame_cost(costs, height, height)
  max(today, least_allowance(costs, height))
}

pub type Ledger {
  pub readonly account: Account,          // Sleep is paid up to midnight, and buzzer_ticks is 0.
  pub readonly full_frame: Energy,        // The most that any frame costs.
  pub readonly minutes_owed: Size,        // How many more times the minute hand is drawn today.
  pub readonly chimes_owed: Energy,       // What the rest of today's chimes cost.
  pub readonly shows_owed: Price,         // The prices of today's shows that aren't due yet.
  pub readonly show_reserve: Energy = 0,  // The prices of the frames left in the show under way.
  // While the second hand is showing, a frame is set aside for taking it off again.
  pub readonly has_deposit: Bool = false,
}
  // The day's spending is within its allowance, and leaves the hands all that they could need.
  claim @account.sleep
      + @account.hands
      + @account.chimes
      + @account.animation
      + @account.shows
      + (@minutes_owed + Int(@has_deposit)) * @full_frame
    <= @account.allowance
  // A show under way can be finished, without touching what the hands and the chimes need.
  claim @show_reserve == 0 or @covers_chimes_and(@show_reserve)

// Opens the ledger for the rest of the day that `from` is in.
pub fn Ledger.new(
  allowance: Energy,
  costs: Costs,
  height: Extent,
  from: Tick,
  chimes_owed: Energy,
  shows_owed: Price = 0,
  previous: Account? = none,
) -> Ledger {
  require allowance >= allowance_needed(costs, height, from, previous)

  // This minute and each later one is owed a frame.
  claim result.minutes_owed == 1440 - from / 960 % 1440
  claim result.full_frame == costs.frame + height * (Int(costs.draw_row) + costs.send_row)

  ticks = ticks_per_day - from % ticks_per_day
  day = from / ticks_per_day
  opening = carried(previous, from) else Account { day, allowance }
  sleep = opening.sleep + ticks * Int(costs.sleep_per_tick)
  Ledger {
    account: Account { ..opening, day, allowance, sleep },
    full_frame: frame_cost(costs, height, height),
    minutes_owed: ticks.ceil_div(ticks_per_minute),
    chimes_owed,
    shows_owed,
  }
}

// What timekeeping won't need, if the second hand is on the screen or if it isn't.
fn Ledger.unreserved(self, has_second_hand: Bool) -> Int {
  @account.left() - (@minutes_owed + Int(has_second_hand)) * @full_frame
}

// What's left for animation. It's negative if today's chimes and shows aren't all covered.
pub fn Ledger.spare(self, has_second_hand: Bool) -> i128 {
  @unreserved(has_second_hand) - @chimes_owed - @show_reserve - @shows_owed
}

// Whether the rest of today's chimes can be paid for, whatever the hands turn out to cost.
spec fn Ledger.covers_chimes(self) -> Bool { @covers_chimes_and(0) }

// Whether the rest of today's shows can be too.
pub spec fn Ledger.covers_shows(self) -> Bool { @covers_chimes_and(@show_reserve + @shows_owed) }

spec fn Ledger.covers_chimes_and(self, more: Int) -> Bool {
  @account.sleep
      + @account.hands
      + @account.chimes
      + @account.animation
      + @account.shows
      + @chimes_owed
      + more
      + (@minutes_owed + Int(@has_deposit)) * @full_frame
    <= @account.allowance
}

// This can't be refused, since it was set aside.
internal fn Ledger.pay_for_minute(edit self, cost: Energy) {
  proved require @minutes_owed > 0, cost <= @full_frame

  claim @account == Account { ..old @account, hands: old @account.hands + cost }
  claim if (old self).covers_chimes() { @covers_chimes() }
  claim if (old self).covers_shows() { @covers_shows() }

  @minutes_owed -= 1
  @account.hands += cost
}

// Pays for the whole of one of today's chimes, or returns false if it has to be cut.
internal fn Ledger.pay_for_chime(edit self, cost: Energy, is_buzzer_busy: Bool = false) -> Bool {
  proved require cost <= @chimes_owed

  // It's cut only if the buzzer is busy or timekeeping might need the energy, and then it's free.
  claim result == (not is_buzzer_busy and cost <= (old self).unreserved(@has_deposit))
  claim @account == Account { ..old @account, chimes: old @account.chimes + cost * Int(result) }
  claim if (old self).covers_chimes() { result == not is_buzzer_busy and @covers_chimes() }
  claim if (old self).covers_shows() { result == not is_buzzer_busy and @covers_shows() }

  @chimes_owed -= cost
  if is_buzzer_busy or cost > @unreserved(@has_deposit) { return false }
  @account.chimes += cost
  true
}

// Pays for the whole of a chime that the wearer asked for, or returns false if it has to be cut.
internal fn Ledger.pay_for_request(edit self, cost: Energy) -> Bool {
  spec reserve = old @show_reserve
  spec spares_show = reserve == 0 or (old self).covers_chimes_and(reserve + cost)

  claim result == (cost <= (old self).unreserved(@has_deposit) and spares_show)
  claim @account == Account { ..old @account, chimes: old @account.chimes + cost * Int(result) }

  // A show that has started has to finish, and not with energy that the chimes need.
  kept = if @show_reserve > 0 { @show_reserve + @chimes_owed } else { 0 }
  if cost > @unreserved(@has_deposit) - kept { return false }
  @account.chimes += cost
  true
}

// Holds the price of one of today's shows for its frames, or returns false if it has to be cut. It
// goes with a chime that's cut on its tick, so that the cuckoo never mimes.
internal fn Ledger.reserve_show(edit self, price: Price, is_chime_cut: Bool) -> Bool {
  proved require price <= @shows_owed, @show_reserve == 0

  claim result == (not is_chime_cut and (old self).covers_chimes_and(price))
  claim @account == old @account and @show_reserve == price * Int(result)
  claim if (old self).covers_shows() { result == not is_chime_cut and @covers_shows() }

  @shows_owed -= price
  if is_chime_cut or price > @unreserved(@has_deposit) - @chimes_owed { return false }
  @show_reserve = Int(price)
  true
}

// Pays for a frame of the show under way, which frees the rest of that frame's price.
internal fn Ledger.pay_for_show_frame(edit self, cost: Energy, price: Energy) {
  proved require cost <= price <= @show_reserve

  claim @account == Account { ..old @account, shows: old @account.shows + cost }
  claim if cost > 0 or (old self).covers_chimes() { @covers_chimes() }
  claim if (old self).covers_shows() { @covers_shows() }

  @show_reserve -= price
  @account.shows += cost
}

// Pays for a frame of animation, after which the second hand is showing or isn't.
internal fn Ledger.pay_for_animation(edit self, cost: Energy, has_second_hand: Bool) {
  proved require cost <= @spare(has_second_hand)

  claim @account == Account { ..old @account, animation: old @account.animation + cost }
  claim @covers_chimes() and @chimes_owed == old @chimes_owed
  claim @covers_shows() and @shows_owed == old @shows_owed and @show_reserve == old @show_reserve

  @account.animation += cost
  @has_deposit = has_second_hand
}

// Pays for taking the second hand off the screen. This can't be refused either.
internal fn Ledger.spend_deposit(edit self, cost: Energy) {
  proved require @has_deposit, cost <= @full_frame

  claim @account == Account { ..old @account, animation: old @account.animation + cost }
  claim if (old self).covers_chimes() { @covers_chimes() }
  claim if (old self).covers_shows() { @covers_shows() }

  @account.animation += cost
  @has_deposit = false
}
