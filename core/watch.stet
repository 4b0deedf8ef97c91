// A running watch. It sleeps until something is due, keeps time, and then decorates as far as its
// energy allows.
part animation, buzzer, day, drawing, guess, second_hand, stage, works

import ./chime { Note, length_of }
import ./clock {
  Tick, minute_of_day, next_multiple, second_of_minute, ticks_per_day, ticks_per_minute,
  ticks_per_second,
}
import ./energy {
  Account, Costs, Energy, Ledger, allowance_needed, frame_cost, least_allowance, rows_within,
}
import ./face {
  Face, answers_requests, has_no_entrance, hour_strike, is_over_in_time, price_of_shows_from,
  runs_into_cue, show_at, sounding_from, strike_at,
}
import ./hands { Reading }
import ./pace { Rate, TicksLeft, budget, choose_rate, has_boost }
import ./painter { Painter, Showing, Spotlight, Work, count_lit }
import ./schedule { first_frame_from, frame_tick }
import ./show { Step, price_from, price_of_rows, show_length }

pub data Power {
  allowance: Energy,  // For each day, from midnight to midnight.
  costs: Costs,
  // The fastest rates that are worth paying for, with the wrist up and with it down. With none, the
  // scenes pause whenever the wrist is down, but for a frame that takes off one that has ended.
  // Neither affects a show.
  watched: Rate = :fps_16,
  unwatched: Rate? = some(:fps_2),
}

pub data AllowanceTooSmall { needed: Int }

AllowanceTooSmall is Shown {
  fn text(self) -> Text { "keeping time needs a daily allowance of at least {@needed}" }
}

pub type Purpose =
  | hands  // The first frame, or a new minute.
  | animation(Rate)
  | hide_second_hand
  | show  // A featured scene's entrance, change of pose or exit.

pub data Frame { at: Tick, purpose: Purpose, rows_drawn: Size, rows_sent: Size, energy: Energy }

// What a watch asks of its hardware, and what it reports, in order of time.
pub type Output =
  // A row for the screen. Pixel x is bit x % 64 of word x / 64, and 1 is black.
  | row(y: Int, words: [u64])
  // The rows since the last frame make up one transfer. There may have been none.
  | frame(Frame)
  // A note or a rest for the buzzer. All of a chime's come as it starts, each with its own tick.
  | note(at: Int, note: Note)
  // None of a chime plays, since there wasn't the energy for all of it or the buzzer wasn't free.
  | chime_cut(at: Tick)
  | show_cut(at: Tick, scene: Size)  // The scene at this index doesn't appear for this show.
  | day_ended(Account)

pub type Watch {
  works: Works,
  pub readonly now: Tick,        // Every tick before this one has been run.
  pub readonly next_wake: Size,  // Nothing happens before this tick, but for a raise or a request.
  // When the hands or the figures are next due, if the wrist stays as it is. It's kept apart from
  // next_wake so that a glance that's made longer leaves no wake at its old end, and so that a
  // show's frames and a request bring no other frames.
  next_due: Size,
  has_request: Bool = false,  // For the tick `now`.
} where now <= next_wake <= next_due
  claim @is_on_time() and @works.is_ready_for(@now) and @wakes_for_show()
  claim if @has_request { @next_wake == @now }
  claim @works.buzzer_free_at <= @now + u32.max_value()

// The hands are right for the last tick that was run, and the watch will wake before they're wrong.
spec fn Watch.is_on_time(self) -> Bool {
  if @works.painter.shown is none { return @next_due == @now }
  @now > 0 and @works.is_right_from(@now - 1, @next_due) and @follows_wrist_from(@now - 1)
}

// With the wrist up at this tick, the watch will wake by the time that it falls. With it down,
// there's no second hand.
spec fn Watch.follows_wrist_from(self, tick: Int) -> Bool {
  shown = @works.painter.shown else return false
  if tick < @works.raised.until {
    @next_wake <= @works.raised.until
  } else {
    shown.reading.second is none
  }
}

// The watch will wake for the show's next frame. Only that or a request brings an extra wake.
spec fn Watch.wakes_for_show(self) -> Bool {
  due = @works.playing?.due() else @next_due
  @next_wake <= due
    and (@next_wake == due
      or @next_wake == @next_due
      or @next_wake == @works.raised.until
      or @has_request)
}

// A watch that will draw its first frame at the tick `start`. To change the time, the face or the
// power, give it the old watch's `account()`. Its spending is carried on, unless it's of an earlier
// day, which is reported as ended instead. Its chime keeps the buzzer whatever the day.
pub fn Watch.new(take face: Face, power: Power, start: Tick = 0, account: Account? = none) -> Watch
    fails AllowanceTooSmall {
  spec day = start / 1_382_400
  spec height = (old face).backdrop.height()
  spec opening = if account is some(given) and given.day >= day {
    Account { ..given, day, allowance: power.allowance }
  } else {
    Account { day, allowance: power.allowance, buzzer_ticks: account?.buzzer_ticks else 0 }
  }

  spec timekeeping = (1_382_400 - start % 1_382_400) * power.costs.sleep_per_tick
    + (1440 - start / 960 % 1440) * frame_cost(power.costs, height, height)

  claim fails
    == (power.allowance < least_allowance(power.costs, height) or opening.left() < timekeeping)
  claim if succeeds { result.account() == opening }
  claim if succeeds {
    result.now == start and result.works.power == power and identical(result.works.face, face)
  }

  needed = allowance_needed(power.costs, face.backdrop.height(), start, account)
  if power.allowance < needed { fail AllowanceTooSmall { needed } }

  today = Day(face, power, start, account)
  guess = CostGuess(today, start)
  painter = Painter(face)
  buzzer_free_at = start + (account?.buzzer_ticks else 0)
  unreported = if account is some(given) and given.is_over_by(start) { account } else { none }
  works = Works { face, power, painter, today, guess, unreported, buzzer_free_at }
  Watch { works, now: start, next_wake: start, next_due: start }
}

// Runs each tick from `now` up to, but not including, `until`.
pub fn Watch.run_until(edit self, until: Tick, emit: fn(Output)) {
  require until >= @now

  claim @now == until
  claim if until > old @now {
    @works.is_right_from(until - 1, @next_due) and @follows_wrist_from(until - 1)
  }

  claim @works.carries_on(old @works.playing, until - 1)
  claim @works.raised == old @works.raised
  claim @works.power == old @works.power and identical(@works.face, old @works.face)

  // A request is answered once, on its own tick.
  claim Works.answer_request.calls.size == Int(old @has_request and until > old @now)
  claim before Works.answer_request(_, at, _) { at == old @now }
  claim @has_request == (old @has_request and until == old @now)

  // Only a chime that plays takes the buzzer.
  claim play called or @works.buzzer_free_at == old @works.buzzer_free_at

  while @next_wake < until {
    decreases until - @next_wake
    invariant @now <= min(until, @next_wake)
    invariant @is_on_time() and @works.is_ready_for(@now) and @wakes_for_show()
    invariant if @has_request { @next_wake == @now }
    invariant @works.buzzer_free_at <= @now + u32.max_value()
    invariant @now >= old @now and @has_request == (old @has_request and @now == old @now)
    invariant Works.answer_request.calls.size == Int(old @has_request and not @has_request)

    tick = @next_wake
    if tick == @next_due or tick == @works.raised.until {
      @next_due = @works.wake(tick, emit)
    } else {
      // It has woken just for a show or a request. Choosing a rate now could change the other
      // figures' frames.
      @works.perform(tick, emit)
    }

    prove @works.is_paid_to(tick) and @works.has_performed(tick)
    if @has_request {
      @works.answer_request(tick, emit)
      @has_request = false
    }

    prove @works.is_ready_for(tick + 1)
    @next_wake = @works.first_wake(tick + 1, @next_due)
    @now = tick + 1
  }

  @now = until
}

// Says that the wearer is looking, from `now` for at least this many ticks. Raises that touch or
// overlap are one glance.
pub fn Watch.raise_wrist(edit self, ticks: u32) {
  claim @works.raised.until
    == if ticks == 0 { old @works.raised.until } else { max(old @works.raised.until, @now + ticks) }
  claim @has_request == old @has_request

  if ticks == 0 { return }
  if @now > @works.raised.until {
    @works.raised.from = @now
    @next_due = @now
  }

  @works.raised.until = max(@works.raised.until, @now + ticks)
  if not @has_request { @next_wake = @works.first_wake(@now, @next_due) }
}

// Asks for the hour to be struck at `now`, the next tick to be run. Several requests for one tick
// count as one.
pub fn Watch.request_hour(edit self) {
  claim @has_request and @next_due == old @next_due and identical(@works, old @works)

  @has_request = true
  @next_wake = @now
}

// The first wake from this tick on. That's `due`, unless a glance ends or a show has a frame
// sooner.
fn Works.first_wake(self, from: Size, due: Size) -> Size {
  claim min(from, due) <= result <= due

  wake = if from <= @raised.until { min(due, @raised.until) } else { due }
  if @playing is some(playing) and from <= playing.due() { min(wake, playing.due()) } else { wake }
}

// The account of the latest day that has been started, up to `now`.
pub fn Watch.account(self) -> Account {
  // What's left would keep time until midnight, even if each minute were a full redraw.
  spec costs = @works.power.costs
  spec height = @works.face.backdrop.height()

  claim result.allowance == @works.power.allowance
  claim result.buzzer_ticks == max(@works.buzzer_free_at - @now, 0)
  claim result.day * 1_382_400 <= @now <= (result.day + 1) * 1_382_400
  claim result.left()
    >= ((result.day + 1) * 1_382_400 - @now) * costs.sleep_per_tick
      + ((result.day + 1) * 1_382_400 - @now) / 960 * (
        costs.frame + height * (costs.draw_row + costs.send_row)
      )

  paid = @works.account_at(@now)
  unslept = (paid.day + 1) * ticks_per_day - @now
  spec ledger = @works.today.ledger
  prove unslept / 960 * ledger.full_frame <= paid.left()
  Account { ..paid, sleep: paid.sleep - unslept * Int(@works.power.costs.sleep_per_tick) }
}
