// How a watch chooses its rate, and which ticks then get a frame of animation.
part of watch

// Moves the figures and the second hand, if they're due and there's the energy. Returns when they
// or the hands are next due.
fn Works.decorate(edit self, tick: Tick, emit: fn(Output)) -> Size {
  proved require @is_paid_to(tick)

  claim result > tick  // So that `stet add` can see that run_until ends.
  claim @is_right_from(tick, result) and @is_paid_to(tick) and @leaves_show_as_in(old self)
  claim @is_watched(tick) or @painter.shown?.reading.second is none

  if @is_watched(tick) { @guess.note_wrist_up(@today, tick) }
  rate = @rate_at(tick)
  wants_second = @wants_second_hand(tick, rate)
  if wants_second { @start_hold_if_hidden(tick) }
  if rate is some(chosen) {
    @animate_if_due(tick, chosen, wants_second, emit)
  } else if @must_clear_stage(tick) and @rate_within(tick, :every_minute) is some(slowest) {
    _ = @animate(tick, slowest, false, emit)
  }

  if @must_hide_second_hand(tick, wants_second) { @hide_second_hand(tick, emit) }
  @due_after(tick, rate, wants_second)
}

fn Works.rate_at(self, tick: Tick) -> Rate? {
  proved require @today.has_reached(tick)

  claim if result is not none { @today.ledger.spare(false) >= 0 }

  // It's never faster than the designer allows, for the wrist as it is at this tick.
  claim if result is some(rate) {
    if tick < @raised.until {
      rate.period >= @power.watched.period
    } else {
      @power.unwatched is some(fastest) and rate.period >= fastest.period
    }
  }

  limit = if @is_watched(tick) { @power.watched } else { try @power.unwatched }
  rate = @rate_within(tick, limit)
  if rate is some(chosen) and chosen.period <= ticks_per_second { return rate }
  if @holds_second_hand(tick) { :fps_1 } else { rate }
}

// The fastest rate, up to the limit, that the energy allows.
fn Works.rate_within(self, tick: Tick, limit: Rate) -> Rate? {
  proved require @today.has_reached(tick)

  claim if result is some(rate) {
    rate.period >= limit.period and @today.ledger.spare(false) >= 0
  }

  spare = try Energy.of(@today.ledger.spare(false))
  funds = budget(spare, @today.even_share(tick), @is_watched(tick))

  // Only frames correct the average, so it mustn't be able to stop them for good. If it allows no
  // rate, the figures wait just until the minutes have paid for their last frame.
  choose_rate(funds, @guess.average(), ticks_left(tick), limit)
    else choose_rate(funds, @guess.last_cost_per_minute(tick), ticks_left(tick), :every_minute)
}

// Each period has one frame, at its scheduled tick unless a punctual one has taken its place. A
// glance starts with an extra one, or raises in step with a loop could keep it in one pose.
fn Works.animate_if_due(edit self, tick: Tick, rate: Rate, has_second: Bool, emit: fn(Output)) {
  proved require @is_paid_to(tick), @today.ledger.spare(has_second) >= 0

  claim @is_paid_to(tick) and @leaves_show_as_in(old self)

  scheduled = frame_tick(rate, tick)
  if @needs_punctual_frame(tick, has_second) {
    if @animate(tick, rate, has_second, emit) { @displaced = (rate, scheduled) }
  } else if tick == @raised.from or (tick == scheduled and @displaced != (rate, tick)) {
    _ = @animate(tick, rate, has_second, emit)
  }
}

// The second hand moves on the second, and a scene enters or exits on the minute, with its chime.
fn Works.needs_punctual_frame(self, tick: Tick, has_second: Bool) -> Bool {
  if has_second and tick % ticks_per_second == 0 { return true }
  tick % ticks_per_minute == 0
    and @face.scenes.any(scene => scene.enters_or_exits(minute_of_day(tick)))
}

// Paused figures get a frame only to take off a scene that has ended, which would look broken.
fn Works.must_clear_stage(self, tick: Tick) -> Bool {
  proved require @painter.shown is not none

  screen = @face.backdrop.area()
  @power.unwatched is none
    and not @is_watched(tick)
    and tick % ticks_per_minute == 0
    and @face.scenes.any(scene => {
      scene.is_in_view(@shown().scenes_at, screen) and scene.beat_at(tick).pose is none
    })
}

// Brings the decorations up to date, unless that could cost more than is spare. Returns whether it
// drew anything.
fn Works.animate(edit self, tick: Tick, rate: Rate, has_second: Bool, emit: fn(Output)) -> Bool {
  proved require @is_paid_to(tick), @today.ledger.spare(has_second) >= 0

  claim @is_paid_to(tick) and @leaves_show_as_in(old self)

  // Unless the frame is refused, the figures are at this tick, however long they were paused.
  claim @painter.shown == old @painter.shown or @painter.shown?.scenes_at == tick
  claim if result { @painter.shown?.scenes_at == tick }

  next = Showing { ..@shown(), reading: reading_at(tick, has_second), scenes_at: tick }
  max_rows = @affordable_rows(has_second)
  frame = @draw(tick, :animation(rate), next, max_rows, emit) else {
    // Counting it as a full redraw lowers the rate, so that the watch doesn't keep waking to try.
    @guess.note_frame(tick, @today.ledger.full_frame)
    return false
  }

  proof fewer_rows_cost_less(@power.costs, frame.rows_drawn, frame.rows_sent, max_rows)
  @today.ledger.pay_for_animation(frame.energy, has_second)
  if frame.energy > 0 {
    @guess.note_frame(tick, frame.energy)
  } else if not @must_not_speed_up(tick, rate) {
    @guess.note_free_frame(tick)
  }

  frame.rows_drawn > 0
}

fn Works.affordable_rows(self, has_second: Bool) -> Size {
  proved require @today.ledger.spare(has_second) >= 0

  claim result <= @face.backdrop.height()
  claim frame_cost(@power.costs, result, result) <= @today.ledger.spare(has_second)

  rows_within(@power.costs, Int(@today.ledger.spare(has_second)), @face.backdrop.height())
}

proof fn fewer_rows_cost_less(costs: Costs, drawn: Size, sent: Size, rows: Size) {
  require sent <= drawn <= rows <= 65_535

  claim frame_cost(costs, drawn, sent) <= frame_cost(costs, rows, rows)
}

fn Works.due_after(self, tick: Tick, rate: Rate?, wants_second: Bool) -> Size {
  claim result > tick
  claim (result - 1) / 960 == tick / 960
  claim if wants_second { (result - 1) / 16 == tick / 16 }

  hands = next_multiple(tick, if wants_second { ticks_per_second } else { ticks_per_minute })
  chosen = rate else return hands
  change = @painter.scenes_valid_until() else return hands
  min(hands, first_frame_from(chosen, max(change, tick + 1)))
}
