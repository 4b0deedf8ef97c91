// What a watch does each time that it wakes. It's kept apart from the Watch, whose claims only hold
// between one tick and the next.
part of watch

type Works {
  face: Face,
  power: Power,
  painter: Painter,
  today: Day,
  unreported: Account?,  // An earlier day's that the watch was given, until its first tick.
  raised: Glance = Glance { from: 0, until: 0 },
  // The scheduled frame that was last given up for a punctual one in the same period.
  displaced: (Rate, Int)? = none,
  // Eight times a moving average of what a frame of animation costs. It starts low, since a low
  // guess brings more frames, and so is corrected sooner.
  recent_costs: RecentCosts = 0,
  last_frame: LastFrame = LastFrame { at: 0, cost: 0 },
  is_wary: Bool,  // It started with less than half of its even share, and has yet to have a glance.
  second_hand_since: Tick? = none,  // When the second hand last came on, or was about to.
  playing: Playing? = none,
  buzzer_free_at: Size,  // When the last chime that played ends, even if an old watch started it.
}
  // The rows that have been sent add up to a full redraw of what's shown.
  claim @painter.is_painting(@face)
  claim @power.allowance >= least_allowance(@power.costs, @face.backdrop.height())
  claim @today.is_for(@face, @power)
  claim if @second_hand_since is not none { @power.watched.period <= 16 }

// A second hand that went any sooner would seem to blink.
const second_hand_hold = 10 * ticks_per_second

type RecentCosts = Int where 0 <= it < (1 << 59) + 8
type LastFrame { at: Tick, cost: Energy }

fn LastFrame.minutes_begun_by(self, tick: Tick) -> Int {
  tick / ticks_per_minute - @at / ticks_per_minute
}

// Its cost, shared among the minutes that have begun since.
fn LastFrame.cost_per_minute(self, tick: Tick) -> Energy {
  @cost.ceil_div(max(1, @minutes_begun_by(tick)))
}

// The hands show this tick's time, which doesn't change before the tick `due`.
spec fn Works.is_right_from(self, tick: Int, due: Int) -> Bool {
  shown = @painter.shown else return false
  shown.reading.minute == tick / 960 % 1440
    and tick < due
    and (due - 1) / 960 == tick / 960
    and if shown.reading.second is some(second) {
      second == tick / 16 % 60 and (due - 1) / 16 == tick / 16
    } else {
      true
    }
}

// The ledger is in step with the clock, if this is the next tick to be run.
spec fn Works.is_ready_for(self, tick: Int) -> Bool {
  if @painter.shown is none {
    return @today.is_opened_at(@face, @power, tick) and @playing is none
  }

  tick > 0 and @is_paid_to(tick - 1) and @has_performed(tick - 1)
}

// The ledger owes the frames and the chimes of just the minutes after this tick's.
spec fn Works.is_paid_to(self, tick: Int) -> Bool {
  @has_kept_time(tick)
    and @today.ledger.chimes_owed == chimes_cost(@face, @power, tick / 960 % 1440 + 1)
}

// This tick's minute is shown and paid for, and there's a deposit just while the second hand shows.
spec fn Works.has_kept_time(self, tick: Int) -> Bool {
  shown = @painter.shown else return false
  tick >= 0
    and shown.reading.minute == tick / 960 % 1440
    and @today.has_reached(tick)
    and @today.ledger.minutes_owed == 1439 - tick / 960 % 1440
    and @today.ledger.has_deposit == (shown.reading.second is not none)
}

spec fn chimes_cost(face: Face, power: Power, from_minute: Int) -> Int {
  require 0 <= from_minute <= 1440

  sounding_from(face, from_minute) * power.costs.sound_per_tick
}

type Glance { from: Tick, until: Size }

// A day's ledger, with its even share when it was opened and how long that had to last.
type Day { ledger: Ledger, share_at_start: Energy, ticks: TicksLeft }

spec fn Day.is_for(self, face: Face, power: Power) -> Bool {
  height = face.backdrop.height()
  @ledger.account.allowance == power.allowance
    and @ledger.account.sleep >= @ticks * power.costs.sleep_per_tick
    and @ledger.full_frame
      == power.costs.frame + height * (power.costs.draw_row + power.costs.send_row)
}

spec fn Day.has_reached(self, tick: Int) -> Bool {
  @ledger.account.day == tick / 1_382_400 and @ticks >= 1_382_400 - tick % 1_382_400
}

// Nothing has been paid for yet in this tick's minute.
spec fn Day.is_opened_at(self, face: Face, power: Power, tick: Int) -> Bool {
  tick >= 0
    and @has_reached(tick)
    and @ledger.minutes_owed == 1440 - tick / 960 % 1440
    and @ledger.chimes_owed == chimes_cost(face, power, (tick % 1_382_400).ceil_div(960))
    and @ledger.shows_owed
      == price_of_shows_from(face, power.costs, (tick % 1_382_400).ceil_div(960))
    and @ledger.show_reserve == 0
    and not @ledger.has_deposit
}

fn Day.new(face: Face, power: Power, from: Tick, previous: Account? = none) -> Day {
  proved require power.allowance
    >= allowance_needed(power.costs, face.backdrop.height(), from, previous)

  claim result.is_for(face, power) and result.is_opened_at(face, power, from)
  claim if previous is none and power.allowance >= face.sure_allowance(power.costs) {
    result.ledger.covers_shows()
  }

  minute = (from % ticks_per_day).ceil_div(ticks_per_minute)
  chimes_owed = sounding_from(face, minute) * Int(power.costs.sound_per_tick)
  shows_owed = price_of_shows_from(face, power.costs, minute)
  height = face.backdrop.height()
  ledger = Ledger(power.allowance, power.costs, height, from, chimes_owed, shows_owed, previous)

  // If the share went by just what's spare now, each new watch would let a glance halve that again.
  ticks = ticks_left(from)
  at_midnight = max(power.allowance - face.sure_allowance(power.costs), 0)
  share = max(ledger.spare(false), at_midnight * ticks / ticks_per_day)
  Day { ledger, share_at_start: Int(share), ticks }
}

// What would be spare at this tick if the day's spending had been even.
fn Day.even_share(self, tick: Tick) -> Energy {
  proved require @has_reached(tick)

  Int(i128(@share_at_start) * ticks_left(tick) / @ticks)
}

fn ticks_left(tick: Tick) -> TicksLeft { ticks_per_day - tick % ticks_per_day }

// Does all that this tick needs, and returns when the hands or the figures are next due.
fn Works.wake(edit self, tick: Tick, emit: fn(Output)) -> Size {
  proved require @is_ready_for(tick), @buzzer_free_at <= tick + u32.max_value()

  claim result > tick and @buzzer_free_at <= tick + u32.max_value()
  claim @is_right_from(tick, result) and @is_paid_to(tick)
  claim @has_performed(tick) and @carries_on(old @playing, tick)
  claim @is_watched(tick) or @painter.shown?.reading.second is none
  claim Works.chime.calls.size == Int(tick % 960 == 0)
  claim Works.start_show.calls.size == Int(tick % 960 == 0)
  claim Works.answer_request never called
  claim play called or @buzzer_free_at == old @buzzer_free_at

  if @unreported.take() is some(account) { emit(:day_ended(account)) }
  if tick / ticks_per_day != @today.ledger.account.day {
    emit(:day_ended(@account_at(tick)))
    @today = Day(@face, @power, tick)
  }

  if @painter.shown?.reading.minute != minute_of_day(tick) { @keep_time(tick, emit) }
  if tick % ticks_per_minute == 0 {
    is_chime_cut = @chime(tick, emit)
    @start_show(tick, is_chime_cut, emit)
  }

  @perform(tick, emit)

  if @is_wary and @is_watched(tick) { @begin_wary_glance(tick) }
  rate = @rate_at(tick)
  wants_second = @wants_second_hand(tick, rate)
  if wants_second and not @today.ledger.has_deposit { @second_hand_since = tick }
  if rate is some(chosen) {
    @animate_if_due(tick, chosen, wants_second, emit)
  } else if @must_clear_stage(tick) and @rate_within(tick, :every_minute) is some(slowest) {
    _ = @animate(tick, slowest, false, emit)
  }

  // A second hand that's stopped would show the wrong time.
  if @shown().reading.second is some(second)
      and not (wants_second and second == second_of_minute(tick)) {
    @hide_second_hand(tick, emit)
  }

  @due_after(tick, rate, wants_second)
}

fn Works.is_watched(self, tick: Tick) -> Bool { tick < @raised.until }

// Moves the hands, and leaves the figures where they are.
fn Works.keep_time(edit self, tick: Tick, emit: fn(Output)) {
  proved require @today.has_reached(tick), @today.ledger.minutes_owed == 1440 - tick / 960 % 1440

  claim @has_kept_time(tick) and @today.ledger.chimes_owed == old @today.ledger.chimes_owed
  claim if old @painter.shown is some(before) { @painter.shown?.scenes_at == before.scenes_at }
  claim @leaves_show_as_in(old self)

  // If the wrist has just fallen, this frame takes the second hand off, which frees its deposit.
  if @today.ledger.has_deposit and not @is_watched(tick) { @today.ledger.spend_deposit(0) }

  reading = reading_at(tick, @today.ledger.has_deposit)
  next = Showing {
    reading,
    scenes_at: @painter.shown?.scenes_at else tick,
    spotlight: @painter.shown?.spotlight,
  }

  cost = @draw_reserved(tick, :hands, next, emit)
  @today.ledger.pay_for_minute(cost)
}

// Each period has one frame, at its scheduled tick unless a punctual one has taken its place. A
// glance starts with an extra one, or raises in step with a loop could keep it in one pose.
fn Works.animate_if_due(edit self, tick: Tick, rate: Rate, has_second: Bool, emit: fn(Output)) {
  proved require @is_paid_to(tick), @today.ledger.spare(has_second) >= 0

  claim @is_paid_to(tick) and @leaves_show_as_in(old self)

  scheduled = frame_tick(rate, tick)
  if @needs_punctual_frame(tick, has_second) {
    if @animate(tick, rate, has_second, emit) { @displaced = (rate, scheduled) }
  } else if tick == @raised.from or (tick == scheduled and @displaced != (rate, tick)) {
    _ = @animate(tick, rate, has_second, emit)
  }
}

// The second hand moves on the second, and a scene enters or exits on the minute, with its chime.
fn Works.needs_punctual_frame(self, tick: Tick, has_second: Bool) -> Bool {
  if has_second and tick % ticks_per_second == 0 { return true }
  tick % ticks_per_minute == 0
    and @face.scenes.any(scene => scene.enters_or_exits(minute_of_day(tick)))
}

// Paused figures get a frame only to take off a scene that has ended, which would look broken.
fn Works.must_clear_stage(self, tick: Tick) -> Bool {
  proved require @painter.shown is not none

  screen = @face.backdrop.area()
  @power.unwatched is none
    and not @is_watched(tick)
    and tick % ticks_per_minute == 0
    and @face.scenes.any(scene => {
      scene.is_in_view(@shown().scenes_at, screen) and scene.beat_at(tick).pose is none
    })
}

// Brings the decorations up to date, unless that could cost more than is spare. Returns whether it
// drew anything.
fn Works.animate(edit self, tick: Tick, rate: Rate, has_second: Bool, emit: fn(Output)) -> Bool {
  proved require @is_paid_to(tick), @today.ledger.spare(has_second) >= 0

  claim @is_paid_to(tick) and @leaves_show_as_in(old self)

  // Unless the frame is refused, the figures are at this tick, however long they were paused.
  claim @painter.shown == old @painter.shown or @painter.shown?.scenes_at == tick
  claim if result { @painter.shown?.scenes_at == tick }

  next = Showing { ..@shown(), reading: reading_at(tick, has_second), scenes_at: tick }
  max_rows = @affordable_rows(has_second)
  frame = @draw(tick, :animation(rate), next, max_rows, emit) else {
    // Counting it as a full redraw lowers the rate, so that the watch doesn't keep waking to try.
    @note_frame_cost(tick, @today.ledger.full_frame)
    return false
  }

  proof fewer_rows_cost_less(@power.costs, frame.rows_drawn, frame.rows_sent, max_rows)
  @today.ledger.pay_for_animation(frame.energy, has_second)
  if frame.energy > 0 { @note_frame_cost(tick, frame.energy) } else { @note_free_frame(tick, rate) }
  frame.rows_drawn > 0
}

fn Works.affordable_rows(self, has_second: Bool) -> Size {
  proved require @today.ledger.spare(has_second) >= 0

  claim result <= @face.backdrop.height()
  claim frame_cost(@power.costs, result, result) <= @today.ledger.spare(has_second)

  rows_within(@power.costs, Int(@today.ledger.spare(has_second)), @face.backdrop.height())
}

proof fn fewer_rows_cost_less(costs: Costs, drawn: Size, sent: Size, rows: Size) {
  require sent <= drawn <= rows <= 65_535

  claim frame_cost(costs, drawn, sent) <= frame_cost(costs, rows, rows)
}

fn Works.note_frame_cost(edit self, at: Tick, cost: Energy) {
  @recent_costs += cost - @recent_costs / 8
  @last_frame = LastFrame { at, cost }
}

// Between poses, a frame with nothing to draw says nothing about the next one's cost. After a whole
// still minute it counts, or a scene that has gone would keep the rate down.
fn Works.note_free_frame(edit self, at: Tick, rate: Rate) {
  proved require @today.has_reached(at)

  if @last_frame.minutes_begun_by(at) <= 1 { return }

  // Any faster, and a wrist that's stuck up would get one hold after another until nothing was
  // left.
  if rate.period <= Rate.every_2s.period and @is_glance_spent(at) { return }
  @recent_costs -= @recent_costs / 8
}

// A low guess at a frame's cost buys a burst of frames and a hold of the second hand. A stuck wrist
// would get those from each new watch until nothing was left, so with no boost this guesses high.
fn Works.begin_wary_glance(edit self, tick: Tick) {
  proved require @today.has_reached(tick)

  @is_wary = false
  if has_boost(@today.ledger.spare(false), @today.even_share(tick)) { return }
  @recent_costs = 8 * @today.ledger.full_frame
  @last_frame = LastFrame { at: tick, cost: @today.ledger.full_frame }
}

// Whether this glance has already had the second hand, and has no boost left.
fn Works.is_glance_spent(self, tick: Tick) -> Bool {
  proved require @today.has_reached(tick)

  @is_watched(tick)
    and @second_hand_since is some(since)
    and since >= @raised.from
    and not has_boost(@today.ledger.spare(false), @today.even_share(tick))
}

fn Works.hide_second_hand(edit self, tick: Tick, emit: fn(Output)) {
  proved require @is_paid_to(tick), @today.ledger.has_deposit

  claim @is_paid_to(tick) and not @today.ledger.has_deposit and @leaves_show_as_in(old self)

  next = Showing { ..@shown(), reading: reading_at(tick, false) }
  cost = @draw_reserved(tick, :hide_second_hand, next, emit)
  @today.ledger.spend_deposit(cost)
}

fn Works.rate_at(self, tick: Tick) -> Rate? {
  proved require @today.has_reached(tick)

  claim if result is not none { @today.ledger.spare(false) >= 0 }

  // It's never faster than the designer allows, for the wrist as it is at this tick.
  claim if result is some(rate) {
    if tick < @raised.until {
      rate.period >= @power.watched.period
    } else {
      @power.unwatched is some(fastest) and rate.period >= fastest.period
    }
  }

  limit = if @is_watched(tick) { @power.watched } else { try @power.unwatched }
  rate = @rate_within(tick, limit)
  if rate is some(chosen) and chosen.period <= ticks_per_second { return rate }
  if @holds_second_hand(tick) { :fps_1 } else { rate }
}

// The fastest rate, up to the limit, that the energy allows.
fn Works.rate_within(self, tick: Tick, limit: Rate) -> Rate? {
  proved require @today.has_reached(tick)

  claim if result is some(rate) {
    rate.period >= limit.period and @today.ledger.spare(false) >= 0
  }

  spare = try Energy.of(@today.ledger.spare(false))
  funds = budget(spare, @today.even_share(tick), @is_watched(tick))

  // Only frames correct the average, so it mustn't be able to stop them for good. If it allows no
  // rate, the figures wait just until the minutes have paid for their last frame.
  choose_rate(funds, @recent_costs / 8, ticks_left(tick), limit)
    else choose_rate(funds, @last_frame.cost_per_minute(tick), ticks_left(tick), :every_minute)
}

// The second hand is only for a wearer who's looking, and only if it can move each second.
fn Works.wants_second_hand(self, tick: Tick, rate: Rate?) -> Bool {
  @face.hands.second is not none
    and @is_watched(tick)
    and rate is some(chosen)
    and chosen.period <= ticks_per_second
    and @can_afford_second_hand()
}

// Whether the second hand has only just come on, and so keeps the rate up to a frame a second.
fn Works.holds_second_hand(self, tick: Tick) -> Bool {
  @today.ledger.has_deposit
    and @second_hand_since is some(since)
    and tick < since + second_hand_hold
    and @is_watched(tick)
    and @can_afford_second_hand()
}

// What's spare covers a full redraw to move it, besides the one to take it off.
fn Works.can_afford_second_hand(self) -> Bool {
  @today.ledger.spare(true) >= @today.ledger.full_frame
}

fn Works.due_after(self, tick: Tick, rate: Rate?, wants_second: Bool) -> Size {
  claim result > tick
  claim (result - 1) / 960 == tick / 960
  claim if wants_second { (result - 1) / 16 == tick / 16 }

  hands = next_multiple(tick, if wants_second { ticks_per_second } else { ticks_per_minute })
  chosen = rate else return hands
  change = @painter.scenes_valid_until() else return hands
  min(hands, first_frame_from(chosen, max(change, tick + 1)))
}
