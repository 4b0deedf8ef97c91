// What a watch does each time that it wakes. It's kept apart from the Watch, whose claims only hold
// between one tick and the next.
part of watch

type Works {
  face: Face,
  power: Power,
  painter: Painter,
  today: Day,
  unreported: Account?,  // An earlier day's that the watch was given, until its first tick.
  raised: Glance = Glance { from: 0, until: 0 },
  // The scheduled frame that was last given up for a punctual one in the same period.
  displaced: (Rate, Int)? = none,
  // Eight times a moving average of what a frame of animation costs. It starts low, since a low
  // guess brings more frames, and so is corrected sooner.
  recent_costs: RecentCosts = 0,
  last_frame: LastFrame = LastFrame { at: 0, cost: 0 },
  is_wary: Bool,  // It started with less than half of its even share, and has yet to have a glance.
  second_hand_since: Tick? = none,  // When the second hand last came on, or was about to.
  playing: Playing? = none,
  buzzer_free_at: Size,  // When the last chime that played ends, even if an old watch started it.
}
  // The rows that have been sent add up to a full redraw of what's shown.
  claim @painter.is_painting(@face)
  claim @power.allowance >= least_allowance(@power.costs, @face.backdrop.height())
  claim @today.is_for(@face, @power)
  claim if @second_hand_since is not none { @power.watched.period <= 16 }

type RecentCosts = Int where 0 <= it < (1 << 59) + 8
type LastFrame { at: Tick, cost: Energy }

fn LastFrame.minutes_begun_by(self, tick: Tick) -> Int {
  tick / ticks_per_minute - @at / ticks_per_minute
}

// Its cost, shared among the minutes that have begun since.
fn LastFrame.cost_per_minute(self, tick: Tick) -> Energy {
  @cost.ceil_div(max(1, @minutes_begun_by(tick)))
}

// The hands show this tick's time, which doesn't change before the tick `due`.
spec fn Works.is_right_from(self, tick: Int, due: Int) -> Bool {
  shown = @painter.shown else return false
  shown.reading.minute == tick / 960 % 1440
    and tick < due
    and (due - 1) / 960 == tick / 960
    and if shown.reading.second is some(second) {
      second == tick / 16 % 60 and (due - 1) / 16 == tick / 16
    } else {
      true
    }
}

// The ledger is in step with the clock, if this is the next tick to be run.
spec fn Works.is_ready_for(self, tick: Int) -> Bool {
  if @painter.shown is none {
    return @today.is_opened_at(@face, @power, tick) and @playing is none
  }

  tick > 0 and @is_paid_to(tick - 1) and @has_performed(tick - 1)
}

// The ledger owes the frames and the chimes of just the minutes after this tick's.
spec fn Works.is_paid_to(self, tick: Int) -> Bool {
  @has_kept_time(tick)
    and @today.ledger.chimes_owed == chimes_cost(@face, @power, tick / 960 % 1440 + 1)
}

// This tick's minute is shown and paid for, and there's a deposit just while the second hand shows.
spec fn Works.has_kept_time(self, tick: Int) -> Bool {
  shown = @painter.shown else return false
  tick >= 0
    and shown.reading.minute == tick / 960 % 1440
    and @today.has_reached(tick)
    and @today.ledger.minutes_owed == 1439 - tick / 960 % 1440
    and @today.ledger.has_deposit == (shown.reading.second is not none)
}

type Glance { from: Tick, until: Size }

// Does all that this tick needs, and returns when the hands or the figures are next due.
fn Works.wake(edit self, tick: Tick, emit: fn(Output)) -> Size {
  proved require @is_ready_for(tick), @buzzer_free_at <= tick + u32.max_value()

  claim result > tick and @buzzer_free_at <= tick + u32.max_value()
  claim @is_right_from(tick, result) and @is_paid_to(tick)
  claim @has_performed(tick) and @carries_on(old @playing, tick)
  claim @is_watched(tick) or @painter.shown?.reading.second is none
  claim Works.chime.calls.size == Int(tick % 960 == 0)
  claim Works.start_show.calls.size == Int(tick % 960 == 0)
  claim Works.answer_request never called
  claim play called or @buzzer_free_at == old @buzzer_free_at

  if @unreported.take() is some(account) { emit(:day_ended(account)) }
  if tick / ticks_per_day != @today.ledger.account.day {
    emit(:day_ended(@account_at(tick)))
    @today = Day(@face, @power, tick)
  }

  if @painter.shown?.reading.minute != minute_of_day(tick) { @keep_time(tick, emit) }
  if tick % ticks_per_minute == 0 {
    is_chime_cut = @chime(tick, emit)
    @start_show(tick, is_chime_cut, emit)
  }

  @perform(tick, emit)

  if @is_wary and @is_watched(tick) { @begin_wary_glance(tick) }
  rate = @rate_at(tick)
  wants_second = @wants_second_hand(tick, rate)
  if wants_second and not @today.ledger.has_deposit { @second_hand_since = tick }
  if rate is some(chosen) {
    @animate_if_due(tick, chosen, wants_second, emit)
  } else if @must_clear_stage(tick) and @rate_within(tick, :every_minute) is some(slowest) {
    _ = @animate(tick, slowest, false, emit)
  }

  // A second hand that's stopped would show the wrong time.
  if @shown().reading.second is some(second)
      and not (wants_second and second == second_of_minute(tick)) {
    @hide_second_hand(tick, emit)
  }

  @due_after(tick, rate, wants_second)
}

fn Works.is_watched(self, tick: Tick) -> Bool { tick < @raised.until }

// Moves the hands, and leaves the figures where they are.
fn Works.keep_time(edit self, tick: Tick, emit: fn(Output)) {
  proved require @today.has_reached(tick), @today.ledger.minutes_owed == 1440 - tick / 960 % 1440

  claim @has_kept_time(tick) and @today.ledger.chimes_owed == old @today.ledger.chimes_owed
  claim if old @painter.shown is some(before) { @painter.shown?.scenes_at == before.scenes_at }
  claim @leaves_show_as_in(old self)

  // If the wrist has just fallen, this frame takes the second hand off, which frees its deposit.
  if @today.ledger.has_deposit and not @is_watched(tick) { @today.ledger.spend_deposit(0) }

  reading = reading_at(tick, @today.ledger.has_deposit)
  next = Showing {
    reading,
    scenes_at: @painter.shown?.scenes_at else tick,
    spotlight: @painter.shown?.spotlight,
  }

  cost = @draw_reserved(tick, :hands, next, emit)
  @today.ledger.pay_for_minute(cost)
}

fn Works.note_frame_cost(edit self, at: Tick, cost: Energy) {
  @recent_costs += cost - @recent_costs / 8
  @last_frame = LastFrame { at, cost }
}

// Between poses, a frame with nothing to draw says nothing about the next one's cost. After a whole
// still minute it counts, or a scene that has gone would keep the rate down.
fn Works.note_free_frame(edit self, at: Tick, rate: Rate) {
  proved require @today.has_reached(at)

  if @last_frame.minutes_begun_by(at) <= 1 { return }

  // Any faster, and a wrist that's stuck up would get one hold after another until nothing was
  // left.
  if rate.period <= Rate.every_2s.period and @is_glance_spent(at) { return }
  @recent_costs -= @recent_costs / 8
}

// A low guess at a frame's cost buys a burst of frames and a hold of the second hand. A stuck wrist
// would get those from each new watch until nothing was left, so with no boost this guesses high.
fn Works.begin_wary_glance(edit self, tick: Tick) {
  proved require @today.has_reached(tick)

  @is_wary = false
  if @today.has_boost(tick) { return }
  @recent_costs = 8 * @today.ledger.full_frame
  @last_frame = LastFrame { at: tick, cost: @today.ledger.full_frame }
}
