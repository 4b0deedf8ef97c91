// A watch's state, the order in which it does things when it wakes, and how it keeps time. This is
// kept apart from the Watch, whose claims only hold between one tick and the next.
part of watch

type Works {
  face: Face,
  power: Power,
  painter: Painter,
  today: Day,
  guess: CostGuess,
  unreported: Account?,  // An earlier day's that the watch was given, until its first tick.
  raised: Glance = Glance { from: 0, until: 0 },
  // The scheduled frame that was last given up for a punctual one in the same period.
  displaced: (Rate, Int)? = none,
  second_hand_since: Tick? = none,  // When the second hand last came on, or was about to.
  playing: Playing? = none,
  buzzer_free_at: Size,  // When the last chime that played ends, even if an old watch started it.
}
  // The rows that have been sent add up to a full redraw of what's shown.
  claim @painter.is_painting(@face)
  claim @power.allowance >= least_allowance(@power.costs, @face.backdrop.height())
  claim @today.is_for(@face, @power)
  claim if @second_hand_since is not none { @power.watched.period <= 16 }

type Glance { from: Tick, until: Size }

fn Works.is_watched(self, tick: Tick) -> Bool { tick < @raised.until }

// The hands show this tick's time, which doesn't change before the tick `due`.
spec fn Works.is_right_from(self, tick: Int, due: Int) -> Bool {
  shown = @painter.shown else return false
  shown.reading.minute == tick / 960 % 1440
    and tick < due
    and (due - 1) / 960 == tick / 960
    and if shown.reading.second is some(second) {
      second == tick / 16 % 60 and (due - 1) / 16 == tick / 16
    } else {
      true
    }
}

// The ledger is in step with the clock, if this is the next tick to be run.
spec fn Works.is_ready_for(self, tick: Int) -> Bool {
  if @painter.shown is none {
    return @today.is_opened_at(@face, @power, tick) and @playing is none
  }

  tick > 0 and @is_paid_to(tick - 1) and @has_performed(tick - 1)
}

// The ledger owes the frames and the chimes of just the minutes after this tick's.
spec fn Works.is_paid_to(self, tick: Int) -> Bool {
  @has_kept_time(tick)
    and @today.ledger.chimes_owed == chimes_cost(@face, @power, tick / 960 % 1440 + 1)
}

// This tick's minute is shown and paid for, and there's a deposit just while the second hand shows.
spec fn Works.has_kept_time(self, tick: Int) -> Bool {
  shown = @painter.shown else return false
  tick >= 0
    and shown.reading.minute == tick / 960 % 1440
    and @today.has_reached(tick)
    and @today.ledger.minutes_owed == 1439 - tick / 960 % 1440
    and @today.ledger.has_deposit == (shown.reading.second is not none)
}

// Runs a tick, apart from any request, which Watch.run_until answers afterward. Returns when the
// hands or the figures are next due.
fn Works.wake(edit self, tick: Tick, emit: fn(Output)) -> Size {
  proved require @is_ready_for(tick), @buzzer_free_at <= tick + u32.max_value()

  claim result > tick and @buzzer_free_at <= tick + u32.max_value()
  claim @is_right_from(tick, result) and @is_paid_to(tick)
  claim @has_performed(tick) and @carries_on(old @playing, tick)
  claim @is_watched(tick) or @painter.shown?.reading.second is none
  claim Works.chime.calls.size == Int(tick % 960 == 0)
  claim Works.start_show.calls.size == Int(tick % 960 == 0)
  claim Works.answer_request never called
  claim play called or @buzzer_free_at == old @buzzer_free_at

  if @unreported.take() is some(account) { emit(:day_ended(account)) }
  if tick / ticks_per_day != @today.ledger.account.day {
    emit(:day_ended(@account_at(tick)))
    @today = Day(@face, @power, tick)
  }

  if @painter.shown?.reading.minute != minute_of_day(tick) { @keep_time(tick, emit) }
  if tick % ticks_per_minute == 0 {
    is_chime_cut = @chime(tick, emit)
    @start_show(tick, is_chime_cut, emit)
  }

  @perform(tick, emit)
  @decorate(tick, emit)
}

// Moves the hands, and leaves the figures where they are.
fn Works.keep_time(edit self, tick: Tick, emit: fn(Output)) {
  proved require @today.has_reached(tick), @today.ledger.minutes_owed == 1440 - tick / 960 % 1440

  claim @has_kept_time(tick) and @today.ledger.chimes_owed == old @today.ledger.chimes_owed
  claim if old @painter.shown is some(before) { @painter.shown?.scenes_at == before.scenes_at }
  claim @leaves_show_as_in(old self)

  has_second = @renew_second_hand(tick)
  next = Showing {
    reading: reading_at(tick, has_second),
    scenes_at: @painter.shown?.scenes_at else tick,
    spotlight: @painter.shown?.spotlight,
  }

  cost = @draw_reserved(tick, :hands, next, emit)
  @today.ledger.pay_for_minute(cost)
}
