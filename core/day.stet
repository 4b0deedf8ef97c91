// The day that a watch is in: its ledger, and the even share by which its spending is paced.
part of watch

// A day's ledger, with its even share when it was opened and how long that had to last.
type Day { ledger: Ledger, share_at_start: Energy, ticks: TicksLeft }

spec fn Day.is_for(self, face: Face, power: Power) -> Bool {
  height = face.backdrop.height()
  @ledger.account.allowance == power.allowance
    and @ledger.account.sleep >= @ticks * power.costs.sleep_per_tick
    and @ledger.full_frame
      == power.costs.frame + height * (power.costs.draw_row + power.costs.send_row)
}

spec fn Day.has_reached(self, tick: Int) -> Bool {
  @ledger.account.day == tick / 1_382_400 and @ticks >= 1_382_400 - tick % 1_382_400
}

// Nothing has been paid for yet in this tick's minute.
spec fn Day.is_opened_at(self, face: Face, power: Power, tick: Int) -> Bool {
  tick >= 0
    and @has_reached(tick)
    and @ledger.minutes_owed == 1440 - tick / 960 % 1440
    and @ledger.chimes_owed == chimes_cost(face, power, (tick % 1_382_400).ceil_div(960))
    and @ledger.shows_owed
      == price_of_shows_from(face, power.costs, (tick % 1_382_400).ceil_div(960))
    and @ledger.show_reserve == 0
    and not @ledger.has_deposit
}

spec fn chimes_cost(face: Face, power: Power, from_minute: Int) -> Int {
  require 0 <= from_minute <= 1440

  sounding_from(face, from_minute) * power.costs.sound_per_tick
}

fn Day.new(face: Face, power: Power, from: Tick, previous: Account? = none) -> Day {
  proved require power.allowance
    >= allowance_needed(power.costs, face.backdrop.height(), from, previous)

  claim result.is_for(face, power) and result.is_opened_at(face, power, from)
  claim if previous is none and power.allowance >= face.sure_allowance(power.costs) {
    result.ledger.covers_shows()
  }

  minute = (from % ticks_per_day).ceil_div(ticks_per_minute)
  chimes_owed = sounding_from(face, minute) * Int(power.costs.sound_per_tick)
  shows_owed = price_of_shows_from(face, power.costs, minute)
  height = face.backdrop.height()
  ledger = Ledger(power.allowance, power.costs, height, from, chimes_owed, shows_owed, previous)

  // If the share went by just what's spare now, each new watch would let a glance halve that again.
  ticks = ticks_left(from)
  at_midnight = max(power.allowance - face.sure_allowance(power.costs), 0)
  share = max(ledger.spare(false), at_midnight * ticks / ticks_per_day)
  Day { ledger, share_at_start: Int(share), ticks }
}

// What would be spare at this tick if the day's spending had been even.
fn Day.even_share(self, tick: Tick) -> Energy {
  proved require @has_reached(tick)

  Int(i128(@share_at_start) * ticks_left(tick) / @ticks)
}

// Whether a glance at this tick would be boosted.
fn Day.has_boost(self, tick: Tick) -> Bool {
  proved require @has_reached(tick)

  has_boost(@ledger.spare(false), @even_share(tick))
}

fn ticks_left(tick: Tick) -> TicksLeft { ticks_per_day - tick % ticks_per_day }
