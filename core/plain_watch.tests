// A plain version of the watch. It goes through every tick, and works out what it can afford from
// its account each time. It shares only the painter and the pattern of frames with the real one,
// and those have tests of their own.
import ./chime { Note }
import ./energy { Account }
import ./face { Face }
import ./hands { Reading }
import ./outing { Outing, chimes_from, cost_of_notes, full_frame, notes_due, notes_requested }
import ./outputs { Event }
import ./pace { Rate }
import ./painter { Painter, Showing, Spotlight }
import ./plain_face { face_of, is_called, pose_index, shows_ended_scene }
import ./plain_shows { PlainShow, frame_price, prices_from, shows_from }
import ./schedule { frame_tick }
import ./watch { Frame, Purpose }

const day = 1_382_400

pub type PlainWatch {
  outing: Outing,
  face: Face,
  painter: Painter,
  pub events: List<Event> = [],
  pub readonly account: Account,
  pub readonly scenes_at: Int,
  pub readonly has_second: Bool = false,
  pub readonly show: PlainShow? = none,  // The one that's under way.
  spotlight: Spotlight? = none,
  todays_shows: List<PlainShow> = [],
  chimes_owed: Int = 0,
  shows_owed: Int = 0,    // The prices of all of today's frames that are still to come.
  rest_of_show: Int = 0,  // Those of just the show under way.
  opened_at: Int = 0,
  share_at_opening: Int = 0,
  started_short: Bool = false,  // It had under half of that share, and no glance has come since.
  rate: Rate? = none,           // The one that it chose when it last woke.
  wants_second: Bool = false,
  glance_had_second: Bool = false,
  second_ticks: Int = 0,  // For how many ticks in a row the second hand has been on the screen.
  displaced: (Rate, Int)? = none,  // The rate of the last punctual frame, and its period's number.
  recent_costs: Int = 0,
  last_cost: Int = 0,
  minutes_waited: Int = 0,  // Those that have begun since that was spent.
}

pub fn PlainWatch.new(outing: Outing) -> PlainWatch {
  face = face_of(outing.design)
  buzzer_ticks = outing.account?.buzzer_ticks else 0
  account = Account { day: outing.from / day, allowance: outing.power.allowance, buzzer_ticks }
  PlainWatch { outing, face, painter: Painter(face), account, scenes_at: outing.from }
}

// Runs the next tick, and returns whether the watch had to wake for it.
pub fn PlainWatch.run(edit self, tick: Int) -> Bool {
  (is_awake, is_asked) = (@run_unasked(tick), @outing.requests.has(tick))
  if is_asked { @answer_request(tick) }
  if @account.buzzer_ticks > 0 { @account.buzzer_ticks -= 1 }
  is_awake or is_asked
}

fn PlainWatch.answer_request(edit self, tick: Int) {
  kept = if @rest_of_show == 0 { 0 } else { @rest_of_show + @chimes_owed }
  notes = notes_requested(@outing.design, tick)
  for at in tick + 1..tick + notes.sum(((_, note)) => Int(note.ticks)) {
    if not notes_due(@outing.design, at).is_empty() {
      @events.push(:chime_cut(tick))
      return
    }
  }

  @play_or_cut(tick, notes, kept)
}

fn PlainWatch.run_unasked(edit self, tick: Int) -> Bool {
  is_first = tick == @outing.from
  if is_first or tick % day == 0 { @open_day(tick) }
  @account.sleep += @outing.power.costs.sleep_per_tick
  if tick % 960 == 0 { @minutes_waited += 1 }
  @second_ticks = if @has_second and tick % day != 0 { @second_ticks + 1 } else { 0 }

  is_up = @outing.is_up(tick)
  has_turned = is_up != @outing.is_up(tick - 1)
  if not (is_first or has_turned or @is_due(tick)) { return @perform(tick) }

  if is_first or tick % 960 == 0 {
    // Yesterday's allowance paid for the second hand, so a new day takes it off.
    has_second = @has_second and is_up and tick % day != 0
    @account.hands += @draw(tick, :hands, has_second, @scenes_at, none) else 0
    @chime(tick)
    @start_show(tick)
  }

  _ = @perform(tick)

  if is_up and replace(edit @started_short, false) and not @has_boost(tick) {
    (@recent_costs, @last_cost, @minutes_waited) = (8 * @full_frame(), @full_frame(), 0)
  }

  limit = if is_up { some(@outing.power.watched) } else { @outing.power.unwatched }
  @rate = if limit is some(fastest) { @choose_rate(tick, is_up, fastest) } else { none }
  is_held = @has_second and is_up and @second_ticks < 160 and @spare(tick) >= 2 * @full_frame()
  if is_held and (@rate?.period else 960) > 16 { @rate = :fps_1 }
  @wants_second = @outing.design.hands.second is not none
    and is_up
    and (@rate?.period else 960) <= 16
    and @spare(tick) >= 2 * @full_frame()
  @glance_had_second = is_up and (@glance_had_second or @wants_second)
  if @rate is some(rate) { @animate_if_due(tick, rate, is_up and has_turned) }
  if limit is none
      and tick % 960 == 0
      and shows_ended_scene(@outing.design, @scenes_at, tick)
      and @choose_rate(tick, false, :every_minute) is not none {
    @animate(tick, :every_minute)
  }

  if @has_second and not (@wants_second and @painter.shown?.reading.second == tick / 16 % 60) {
    @account.animation += @draw(tick, :hide_second_hand, false, @scenes_at, none) else 0
  }

  true
}

fn PlainWatch.open_day(edit self, tick: Int) {
  if tick != @outing.from {
    @events.push(:day_ended(@account))
  } else if @outing.account is some(given) and given.day < tick / day {
    @events.push(:day_ended(given))
  }

  buzzer_ticks = @account.buzzer_ticks
  @account = Account { day: tick / day, allowance: @outing.power.allowance, buzzer_ticks }
  if tick == @outing.from and @outing.account is some(given) and given.day >= tick / day {
    @account = Account { ..given, day: tick / day, allowance: @outing.power.allowance }
  }

  @chimes_owed = chimes_from(@outing.design, @outing.power.costs, tick)
  @todays_shows = shows_from(@outing.design, tick)
  @shows_owed = prices_from(@outing.design, @outing.power.costs, tick)
  @opened_at = tick

  // This tick's sleep and frame are still to be paid for.
  unpaid = @outing.power.costs.sleep_per_tick + @full_frame()
  @share_at_opening = max(@spare(tick) - unpaid, 0)
  if tick == @outing.from and @outing.account is some(given) and given.day >= tick / day {
    var from_midnight = PlainWatch(Outing { ..@outing, from: tick - tick % day, account: none })
    from_midnight.open_day(tick - tick % day)
    @started_short = @share_at_opening < from_midnight.even_share(tick) / 2
    @share_at_opening = max(@share_at_opening, from_midnight.even_share(tick))
  }
}

fn PlainWatch.is_due(self, tick: Int) -> Bool {
  if tick % 960 == 0 or (@wants_second and tick % 16 == 0) { return true }
  rate = @rate else return false
  change = @painter.scenes_valid_until() else return false
  change <= tick and frame_tick(rate, tick) == tick
}

fn PlainWatch.full_frame(self) -> Int { full_frame(@outing.design, @outing.power.costs) }

// What's left, apart from the sleep after this tick and a full redraw in each later minute.
fn PlainWatch.beyond_timekeeping(self, tick: Int) -> Int {
  ticks = day - 1 - tick % day
  @account.left() - ticks * @outing.power.costs.sleep_per_tick - ticks / 960 * @full_frame()
}

fn PlainWatch.spare(self, tick: Int) -> Int {
  @beyond_timekeeping(tick) - @chimes_owed - @shows_owed
}

fn PlainWatch.chime(edit self, tick: Int) {
  notes = notes_due(@outing.design, tick)
  @chimes_owed -= cost_of_notes(notes, @outing.power.costs)
  @play_or_cut(tick, notes, kept: 0)
}

fn PlainWatch.play_or_cut(edit self, tick: Int, notes: [(Int, Note)], kept: Int) {
  if notes.is_empty() { return }
  cost = cost_of_notes(notes, @outing.power.costs)
  set_aside = Int(@has_second) * @full_frame() + kept
  if @account.buzzer_ticks > 0 or cost + set_aside > @beyond_timekeeping(tick) {
    @events.push(:chime_cut(tick))
    return
  }

  @account.chimes += cost
  for (at, note) in notes {
    @events.push(:note(at, note))
    @account.buzzer_ticks += u32(note.ticks)
  }
}

fn PlainWatch.start_show(edit self, tick: Int) {
  show = @todays_shows.first_where(show => show.start == tick) else return
  price = show.price(@outing.design, @outing.power.costs)
  set_aside = @chimes_owed + Int(@has_second) * @full_frame()
  if price > @beyond_timekeeping(tick) - set_aside or @events.has(:chime_cut(tick)) {
    @shows_owed -= price
    @events.push(:show_cut(tick, show.scene))
  } else {
    (@show, @rest_of_show) = (show, price)
  }
}

// Returns whether the show came on, changed its pose or went off.
fn PlainWatch.perform(edit self, tick: Int) -> Bool {
  show = @show else return false
  script = @outing.design.scripts[show.scene]
  if pose_index(script, tick - 1) == pose_index(script, tick) { return false }

  @spotlight = Spotlight { scene: show.scene, played: tick - show.start }
  if tick == show.exit { (@show, @spotlight) = (none, none) }
  shown = @painter.shown else panic("the hands come first")
  next = Showing { ..shown, spotlight: @spotlight }
  @account.shows += @paint(tick, :show, next, @outing.design.backdrop.height()) else 0
  price = frame_price(@outing.power.costs, show.rows_at(@outing.design, tick))
  @shows_owed -= price
  @rest_of_show -= price
  true
}

fn PlainWatch.even_share(self, tick: Int) -> Int {
  Int(i128(@share_at_opening) * (day - tick % day) / (day - @opened_at % day))
}

fn PlainWatch.has_boost(self, tick: Int) -> Bool { @spare(tick) >= @even_share(tick) / 2 }

fn PlainWatch.choose_rate(self, tick: Int, is_up: Bool, limit: Rate) -> Rate? {
  (spare, ticks) = (@spare(tick), day - tick % day)
  if spare < 0 { return none }
  budget = if not is_up { spare / 2 } else if @has_boost(tick) { 16 * spare } else { spare }
  for rate in Rate.all {
    frames = ticks.ceil_div(rate.period)
    if rate.period >= limit.period and frames * (@recent_costs / 8) <= budget { return rate }
  }

  each_minute = budget / ticks.ceil_div(960)
  if @last_cost <= each_minute * max(1, @minutes_waited) { :every_minute } else { none }
}

fn PlainWatch.animate_if_due(edit self, tick: Int, rate: Rate, begins_glance: Bool) {
  period = (rate, tick / rate.period)
  is_punctual = (@wants_second and tick % 16 == 0)
    or (tick % 960 == 0 and @outing.design.scripts.any(script => is_called(script, tick)))
  is_scheduled = tick == frame_tick(rate, tick) and @displaced != period
  if not (is_punctual or is_scheduled or begins_glance) { return }

  before = @events.size
  @animate(tick, rate)
  if is_punctual and @events.size > before { @displaced = period }
}

fn PlainWatch.animate(edit self, tick: Int, rate: Rate) {
  limit = @spare(tick) - Int(@wants_second) * @full_frame()
  cost = @draw(tick, :animation(rate), @wants_second, tick, limit)
  @account.animation += cost else 0
  if cost != 0 {
    (@last_cost, @minutes_waited) = (cost else @full_frame(), 0)
    @recent_costs += @last_cost - @recent_costs / 8
  } else if @minutes_waited >= 2
      and (rate.period > 32 or not @glance_had_second or @has_boost(tick)) {
    @recent_costs -= @recent_costs / 8
  }
}

// Returns what the frame cost, or none if it was refused because it could cost more than the limit.
fn PlainWatch.draw(
  edit self,
  tick: Int,
  purpose: Purpose,
  has_second: Bool,
  scenes_at: Int,
  limit: Int?,
) -> Int? {
  costs = @outing.power.costs
  var max_rows = @outing.design.backdrop.height()
  while max_rows > 0
      and limit is some(most)
      and costs.frame + max_rows * (Int(costs.draw_row) + costs.send_row) > most {
    max_rows -= 1
  }

  second = if has_second { some(tick / 16 % 60) } else { none }
  next = Showing {
    reading: Reading { minute: tick / 960 % 1440, second },
    scenes_at,
    spotlight: @spotlight,
  }

  @paint(tick, purpose, next, max_rows)
}

fn PlainWatch.paint(edit self, tick: Int, purpose: Purpose, next: Showing, max_rows: Int) -> Int? {
  costs = @outing.power.costs
  work = try @painter.paint(@face, next, max_rows, (y, words) => @events.push(:row(y, copy words)))
  (@has_second, @scenes_at) = (next.reading.second is not none, next.scenes_at)
  (rows_drawn, rows_sent) = (work.rows_drawn, work.rows_sent)
  if rows_drawn == 0 { return 0 }
  energy = costs.frame + rows_drawn * costs.draw_row + rows_sent * costs.send_row
  @events.push(:frame(Frame { at: tick, purpose, rows_drawn, rows_sent, energy }))
  energy
}
