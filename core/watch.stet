// A running watch. It sleeps until something is due, keeps time, and then decorates as far as its
// energy allows.
import ./chime { Note, length_of }
import ./clock {
  Tick, minute_of_day, next_multiple, second_of_minute, ticks_per_day, ticks_per_minute,
  ticks_per_second,
}
import ./energy { Account, Costs, Energy, Ledger, frame_cost, least_allowance, rows_within }
import ./face { Face, sounding_from, strike_at }
import ./hands { Reading }
import ./pace { Rate, TicksLeft, budget, choose_rate }
import ./painter { Painter, Showing }
import ./schedule { first_frame_from, frame_tick }

pub data Power {
  allowance: Energy,  // For each day, from midnight to midnight.
  costs: Costs,
  // The fastest rates that are worth paying for, with the wrist up and with it down. With none, the
  // scenes pause whenever the wrist is down.
  watched: Rate = :fps_16,
  unwatched: Rate? = some(:fps_2),
}

pub data AllowanceTooSmall { needed: Int }

AllowanceTooSmall is Shown {
  fn text(self) -> Text { "keeping time needs a daily allowance of at least {@needed}" }
}

pub type Purpose =
  | hands  // The first frame, or a new minute.
  | animation(Rate)
  | hide_second_hand

pub data Frame { at: Tick, purpose: Purpose, rows_drawn: Size, rows_sent: Size, energy: Energy }

// What a watch asks of its hardware, and what it reports, in order of time.
pub type Output =
  // A row for the screen. Pixel x is bit x % 64 of word x / 64, and 1 is black.
  | row(y: Int, words: [u64])
  // The rows since the last frame make up one transfer. There may have been none.
  | frame(Frame)
  // A note or a rest for the buzzer. All of a chime's come as it starts, each with its own tick.
  | note(at: Int, note: Note)
  | chime_cut(at: Tick)  // There wasn't the energy for the whole chime, so none of it plays.
  | day_ended(Account)

pub type Watch {
  face: Face,
  power: Power,
  painter: Painter,
  today: Day,
  pub readonly now: Tick,       // Every tick before this one has been run.
  pub readonly next_wake: Int,  // Nothing happens before this tick, unless the wrist is raised.
  // When the hands or the figures are next due, if the wrist stays as it is. It's kept apart from
  // next_wake so that a glance that's made longer leaves no wake at its old end.
  next_due: Int,
  raised: Glance = Glance { from: 0, until: 0 },
  // The scheduled frame that was last given up for a punctual one in the same period.
  displaced: (Rate, Int)? = none,
  // Eight times a moving average of what a frame of animation costs. It starts low, since a guess
  // that was too high could pause the figures, and then there would be no frames to correct it.
  recent_costs: Int = 0,
}
  // The rows that have been sent add up to a full redraw of what's shown.
  claim @painter.is_painting(@face)
  claim every pub method {
    if (old self).is_on_time() { @is_on_time() }
  }

// The hands are right for the last tick that was run, and the watch will wake before they're wrong.
spec fn Watch.is_on_time(self) -> Bool {
  if @painter.shown is none { return @next_wake == @now and @next_due == @now }
  @now > 0 and @next_wake >= @now and @is_right_from(@now - 1) and @follows_wrist_from(@now - 1)
}

// The hands show this tick's time, which doesn't change before the next wake.
spec fn Watch.is_right_from(self, tick: Int) -> Bool {
  shown = @painter.shown else return false
  shown.reading.minute == tick / 960 % 1440
    and tick < @next_wake <= @next_due
    and (@next_due - 1) / 960 == tick / 960
    and if shown.reading.second is some(second) {
      second == tick / 16 % 60 and (@next_due - 1) / 16 == tick / 16
    } else {
      true
    }
}

// With the wrist up at this tick, the watch will wake by the time that it falls. With it down,
// there's no second hand.
spec fn Watch.follows_wrist_from(self, tick: Int) -> Bool {
  shown = @painter.shown else return false
  if tick < @raised.until { @next_wake <= @raised.until } else { shown.reading.second is none }
}

type Glance { from: Int, until: Int }

// A day's ledger, with what was spare when it was opened and how long that had to last.
type Day { ledger: Ledger, spare_at_start: Energy, ticks: TicksLeft }

fn Day.new(face: Face, power: Power, from: Tick) -> Day {
  sounding = sounding_from(face, (from % ticks_per_day).ceil_div(ticks_per_minute))
  chimes_owed = sounding * Int(power.costs.sound_per_tick)
  ledger = Ledger(power.allowance, power.costs, face.backdrop.height(), from, chimes_owed)
  Day { ledger, spare_at_start: max(ledger.spare(false), 0), ticks: ticks_left(from) }
}

fn ticks_left(tick: Tick) -> TicksLeft { ticks_per_day - tick % ticks_per_day }

// A watch that will draw its first frame at the tick `start`.
pub fn Watch.new(take face: Face, power: Power, start: Tick = 0) -> Watch fails AllowanceTooSmall {
  claim if succeeds { result.is_on_time() }

  needed = least_allowance(power.costs, face.backdrop.height())
  if power.allowance < needed { fail AllowanceTooSmall { needed } }

  today = Day(face, power, start)
  painter = Painter(face)
  Watch { face, power, painter, today, now: start, next_wake: start, next_due: start }
}

// Runs each tick from `now` up to, but not including, `until`.
pub fn Watch.run_until(edit self, until: Tick, emit: fn(Output)) {
  require until >= @now

  claim @now == until
  claim if (old self).is_on_time() and until > old @now { @is_right_from(until - 1) }
  claim if (old self).is_on_time() and until > old @now { @follows_wrist_from(until - 1) }
  claim @raised == old @raised

  while @next_wake < until { @wake(@next_wake, emit) }

  @now = until
}

// Says that the wearer is looking, from `now` for at least this many ticks. Raises that touch or
// overlap are one glance.
pub fn Watch.raise_wrist(edit self, ticks: u32) {
  claim @raised.until
    == if ticks == 0 { old @raised.until } else { max(old @raised.until, @now + ticks) }

  if ticks == 0 { return }
  if @now > @raised.until {
    @raised.from = @now
    @next_due = @now
  }

  @raised.until = max(@raised.until, @now + ticks)
  @next_wake = min(@next_due, @raised.until)
}

// The account of the latest day that has been started, up to `now`.
pub fn Watch.account(self) -> Account {
  paid = @today.ledger.account
  unslept = (paid.day + 1) * ticks_per_day - @now
  Account { ..paid, sleep: paid.sleep - unslept * Int(@power.costs.sleep_per_tick) }
}

fn Watch.wake(edit self, tick: Tick, emit: fn(Output)) {
  claim @next_wake > tick and @is_right_from(tick) and @follows_wrist_from(tick)
  claim Watch.chime.calls.size == Int(tick % 960 == 0)

  if tick / ticks_per_day != @today.ledger.account.day {
    emit(:day_ended(@today.ledger.account))
    @today = Day(@face, @power, tick)
  }

  if @painter.shown?.reading.minute != minute_of_day(tick) { @keep_time(tick, emit) }
  if tick % ticks_per_minute == 0 { @chime(tick, emit) }

  rate = @rate_at(tick)
  wants_second = @wants_second_hand(tick, rate)
  if rate is some(chosen) { @animate_if_due(tick, chosen, wants_second, emit) }

  // A second hand that's stopped would show the wrong time.
  if @shown().reading.second is some(second)
      and not (wants_second and second == second_of_minute(tick)) {
    @hide_second_hand(tick, emit)
  }

  @next_due = @due_after(tick, rate, wants_second)
  @next_wake = if @is_watched(tick) { min(@next_due, @raised.until) } else { @next_due }
}

fn Watch.is_watched(self, tick: Tick) -> Bool { tick < @raised.until }

fn Watch.shown(self) -> Showing {
  @painter.shown else panic("waking starts with the first frame")
}

fn reading_at(tick: Tick, has_second: Bool) -> Reading {
  Reading {
    minute: minute_of_day(tick),
    second: if has_second { second_of_minute(tick) } else { none },
  }
}

// Moves the hands, and leaves the figures where they are.
fn Watch.keep_time(edit self, tick: Tick, emit: fn(Output)) {
  // If the wrist has just fallen, this frame takes the second hand off, which frees its deposit.
  if @today.ledger.has_deposit and not @is_watched(tick) { @today.ledger.spend_deposit(0) }

  reading = reading_at(tick, @today.ledger.has_deposit)
  next = Showing { reading, scenes_at: @painter.shown?.scenes_at else tick }
  cost = @draw_reserved(tick, :hands, next, emit)
  @today.ledger.pay_for_minute(cost)
}

// Plays the chime that starts in this minute, if there is one.
fn Watch.chime(edit self, tick: Tick, emit: fn(Output)) {
  spec minute = minute_of_day(tick)

  // A chime that's due is cut, or else all of its notes sound, as many times over as its cue says.
  claim every chime in @face.chimes {
    if chime.is_due(minute) {
      sound.calls.size
        == if cut_chime called { 0 } else { chime.cue.loops_from(minute) * chime.notes.size }
    }
  }

  claim before sound(at, note, _) {
    any chime in old @face.chimes {
      chime.is_due(minute) and is_nth_note(chime.notes, sound.calls.size, at - tick, note)
    }
  }

  strike = strike_at(@face, minute_of_day(tick)) else return
  if @today.ledger.pay_for_chime(strike.sounding * Int(@power.costs.sound_per_tick)) {
    play(@face.chimes[strike.chime].notes, strike.loops, tick, emit)
  } else {
    cut_chime(tick, emit)
  }
}

fn play(notes: [Note], loops: u16, from: Tick, emit: fn(Output)) {
  proved require loops * length_of(notes) <= ticks_per_day

  claim sound.calls.size == loops * notes.size
  claim before sound(at, note, _) { is_nth_note(notes, sound.calls.size, at - from, note) }

  var at: Int = from
  for done in 0..loops {
    invariant sound.calls.size == done * notes.size and at == from + done * length_of(notes)

    for i, note in notes {
      invariant sound.calls.size == done * notes.size + i
      invariant at == from + done * length_of(notes) + length_of(notes[..i])

      sound(at, note, emit)
      at += note.ticks
    }
  }
}

// Every note and every cut goes out through these, so that claims can name them.
fn sound(at: Int, note: Note, emit: fn(Output)) { emit(:note(at, note)) }
fn cut_chime(at: Tick, emit: fn(Output)) { emit(:chime_cut(at)) }

// Whether this note comes after `count` others, and this many ticks in, as the notes go round.
spec fn is_nth_note(notes: [Note], count: Int, ticks: Int, note: Note) -> Bool {
  if notes.is_empty() or count < 0 { return false }
  (loops, index) = (count / notes.size, count % notes.size)
  note == notes[index] and ticks == loops * length_of(notes) + length_of(notes[..index])
}

// Each period has one frame, at its scheduled tick unless a punctual one has taken its place. A
// glance starts with an extra one, or raises in step with a loop could keep it in one pose.
fn Watch.animate_if_due(edit self, tick: Tick, rate: Rate, has_second: Bool, emit: fn(Output)) {
  scheduled = frame_tick(rate, tick)
  if @needs_punctual_frame(tick, has_second) {
    if @animate(tick, rate, has_second, emit) { @displaced = (rate, scheduled) }
  } else if tick == @raised.from or (tick == scheduled and @displaced != (rate, tick)) {
    _ = @animate(tick, rate, has_second, emit)
  }
}

// The second hand moves on the second, and a scene enters or exits on the minute, with its chime.
fn Watch.needs_punctual_frame(self, tick: Tick, has_second: Bool) -> Bool {
  if has_second and tick % ticks_per_second == 0 { return true }
  tick % ticks_per_minute == 0
    and @face.scenes.any(scene => scene.enters_or_exits(minute_of_day(tick)))
}

// Brings the decorations up to date, unless that could cost more than is spare. Returns whether it
// drew anything.
fn Watch.animate(edit self, tick: Tick, rate: Rate, has_second: Bool, emit: fn(Output)) -> Bool {
  spare = Energy(@today.ledger.spare(has_second))
  next = Showing { reading: reading_at(tick, has_second), scenes_at: tick }
  max_rows = rows_within(@power.costs, spare, @face.backdrop.height())
  frame = @draw(tick, :animation(rate), next, max_rows, emit) else {
    // Counting it as a full redraw lowers the rate, so that the watch doesn't keep waking to try.
    @note_frame_cost(@today.ledger.full_frame)
    return false
  }

  @today.ledger.pay_for_animation(frame.energy, has_second)
  if frame.energy > 0 { @note_frame_cost(frame.energy) }
  frame.rows_drawn > 0
}

fn Watch.note_frame_cost(edit self, cost: Energy) { @recent_costs += cost - @recent_costs / 8 }

fn Watch.hide_second_hand(edit self, tick: Tick, emit: fn(Output)) {
  next = Showing { ..@shown(), reading: reading_at(tick, false) }
  cost = @draw_reserved(tick, :hide_second_hand, next, emit)
  @today.ledger.spend_deposit(cost)
}

// Draws a frame for which a full redraw was set aside, and returns what it cost.
fn Watch.draw_reserved(
  edit self,
  tick: Tick,
  purpose: Purpose,
  next: Showing,
  emit: fn(Output),
) -> Energy {
  @draw(tick, purpose, next, @face.backdrop.height(), emit)?.energy
    else panic("no frame has more rows than the screen")
}

// Returns the frame, or none if it wasn't drawn because it has too many rows.
fn Watch.draw(
  edit self,
  tick: Tick,
  purpose: Purpose,
  next: Showing,
  max_rows: Size,
  emit: fn(Output),
) -> Frame? {
  work = try @painter.paint(@face, next, max_rows, (y, words) => emit(:row(y, words)))
  (rows_drawn, rows_sent) = (work.rows_drawn, work.rows_sent)
  energy = frame_cost(@power.costs, rows_drawn, rows_sent)
  frame = Frame { at: tick, purpose, rows_drawn, rows_sent, energy }
  if rows_drawn > 0 { emit(:frame(frame)) }
  frame
}

fn Watch.rate_at(self, tick: Tick) -> Rate? {
  is_watched = @is_watched(tick)
  limit = if is_watched { @power.watched } else { try @power.unwatched }
  spare = try Energy.of(@today.ledger.spare(false))
  even_share = Int(i128(@today.spare_at_start) * ticks_left(tick) / @today.ticks)
  choose_rate(budget(spare, even_share, is_watched), @recent_costs / 8, ticks_left(tick), limit)
}

// The second hand is only for a wearer who's looking, and only if it can move each second.
fn Watch.wants_second_hand(self, tick: Tick, rate: Rate?) -> Bool {
  @face.hands.second is not none
    and @is_watched(tick)
    and rate is some(chosen)
    and chosen.period <= ticks_per_second
    and @today.ledger.spare(true) >= @today.ledger.full_frame
}

fn Watch.due_after(self, tick: Tick, rate: Rate?, wants_second: Bool) -> Int {
  hands = next_multiple(tick, if wants_second { ticks_per_second } else { ticks_per_minute })
  chosen = rate else return hands
  change = @painter.scenes_valid_until() else return hands
  min(hands, first_frame_from(chosen, max(change, tick + 1)))
}
