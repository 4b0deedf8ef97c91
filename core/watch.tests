import ./bitmap { Bitmap }
import ./chime { Chime }
import ./clock { time }
import ./cue { Cue }
import ./hands { Hand, Hands }
import ./outing { full_frame, random_outing }
import ./outputs { is_animation }
import ./plain_face { Design, Script, face_of, full_redraw }
import ./scene { Pose }
import ./sprite { Sprite }

const costs = Costs { sleep_per_tick: 1, frame: 10, draw_row: 1, send_row: 2, sound_per_tick: 5 }

// With twelve rows, a full frame costs 46.
const least = 1_382_400 + 1440 * 46
const plenty = 1 << 40

// A dot crosses the bottom row, a pixel each tick, in a loop that no rate keeps step with.
fn runner() -> Design {
  poses = List.filled_by(37, x => Pose { sprite: 0, x: i32(x), y: 11, ticks: 1 })
  hand = Hand { length: 3 }
  Design {
    backdrop: Sprite.drawn(37, 12, (_, _) => :white),
    hands: Hands { x: 5, y: 4, hour: Hand { length: 2 }, minute: hand, second: hand },
    scripts: [Script { sprites: [Sprite.parse("#")], poses, showtime: :all_day }],
  }
}

// A watch, with its screen and all that it has reported.
type Bench {
  watch: Watch,
  screen: Bitmap,
  frames: List<Frame> = [],
  days: List<Account> = [],
  notes: List<(Int, Note)> = [],
  cuts: List<Int> = [],
}

fn Bench.new(design: Design, power: Power, start: Tick) -> Bench {
  screen = Bitmap.blank(design.backdrop.width(), design.backdrop.height())
  Bench { watch: Watch(face_of(design), power, start), screen }
}

fn Bench.run_until(edit self, until: Tick) {
  @watch.run_until(until, output => match output {
    :row(y, words) => _ = @screen.store_row(y, words)
    :frame(frame) => @frames.push(frame)
    :note(at, note) => @notes.push((at, note))
    :chime_cut(at) => @cuts.push(at)
    :show_cut(_, _) => panic("these faces have no shows")
    :day_ended(account) => @days.push(account)
  })
}

fn Bench.animation_between(self, from: Tick, until: Tick) -> Int {
  @frames.count(frame => is_animation(frame) and from <= frame.at < until)
}

test "an allowance that can't keep time is refused" {
  face = face_of(runner())
  expect Watch(face, Power { allowance: least - 1, costs }) fails AllowanceTooSmall {
    needed: least,
  }

  expect Watch(face, Power { allowance: least, costs }).account().spent() == 0
}

test "with the figures paused, a day has just a frame for each minute" {
  var bench = Bench(runner(), Power { allowance: least, costs, unwatched: none }, 0)
  for minute in 0..1440 {
    bench.run_until(minute * 960 + 1)
    expect bench.screen == full_redraw(runner(), minute * 960, false, 0)
    expect bench.watch.next_wake == (minute + 1) * 960
  }

  bench.run_until(ticks_per_day + 1)
  hands = bench.frames[..1440].sum(frame => frame.energy)
  expect bench.days == [Account { day: 0, allowance: least, sleep: 1_382_400, hands }]
  expect bench.frames.size == 1441 and bench.watch.account().sleep == 1
}

test "a paused scene resumes at its proper moment, as soon as the wrist is raised" {
  power = Power { allowance: plenty, costs, watched: :every_4s, unwatched: none }
  var bench = Bench(runner(), power, time(9, 0))
  raise = time(17, 23, 5) + 3
  bench.run_until(raise)
  expect bench.screen.is_black(time(9, 0) % 37, 11)
  bench.watch.raise_wrist(1)
  bench.run_until(raise + 1)
  expect bench.screen == full_redraw(runner(), raise, false, raise)
  expect bench.screen.is_black(raise % 37, 11)
}

test "a glance speeds the figures up and brings out the second hand, until it's over" {
  var bench = Bench(runner(), Power { allowance: plenty, costs }, time(9, 0))
  bench.run_until(time(9, 0, 58))
  bench.watch.raise_wrist(64)
  bench.watch.raise_wrist(5)
  for tick in time(9, 0, 58)..time(9, 1, 2) {
    bench.run_until(tick + 1)
    expect bench.screen == full_redraw(runner(), tick, true, tick)
  }

  bench.run_until(time(9, 1, 12))
  last_frame = frame_tick(:fps_2, time(9, 1, 11) + 8)
  expect bench.screen == full_redraw(runner(), time(9, 1, 11), false, last_frame)
  expect bench.animation_between(time(9, 1, 2), time(9, 1, 12)) == 20
}

test "the figures perform in every hour, and more often with more energy" {
  var counts = List<Int>()
  for extra in [100_000, 400_000, 1_600_000] {
    var bench = Bench(runner(), Power { allowance: least + extra, costs }, 0)
    bench.run_until(ticks_per_day)
    for hour in 0..24 {
      expect bench.animation_between(hour * 57_600, (hour + 1) * 57_600) >= 59
    }

    expect bench.watch.account().animation > extra / 2 and bench.watch.account().left() >= 0
    counts.push(bench.frames.size)
  }

  expect 2 * counts[0] < counts[1] and 2 * counts[1] < counts[2]
}

test "a wrist that's stuck up doesn't use up the evening's show" {
  var bench = Bench(runner(), Power { allowance: least + 1_600_000, costs }, 0)
  bench.watch.raise_wrist(ticks_per_day)
  bench.run_until(ticks_per_day)
  for hour in 0..24 {
    expect bench.animation_between(hour * 57_600, (hour + 1) * 57_600) >= 900
  }

  expect bench.watch.account().left() >= 0
}

// Each call sounds for 4 ticks, and there are 156 in a day.
fn with_hour_chime(design: Design) -> Design {
  notes = [Note { hertz: 660, ticks: 4 }, Note { hertz: 0, ticks: 12 }].list()
  Design { ..design, chimes: [Chime { notes, cue: Cue { loops: :hour_count } }] }
}

test "a chime strikes the hour, unless the watch starts after it has begun" {
  var bench = Bench(with_hour_chime(runner()), Power { allowance: plenty, costs }, time(13, 0) + 1)
  bench.run_until(time(14, 30))
  heard = bench.notes.map(((at, note)) => (at - time(14, 0), Int(note.hertz)))
  expect heard == [(0, 660), (4, 0), (16, 660), (20, 0)]
  expect bench.watch.account().chimes == 2 * 4 * 5
}

test "animation never takes what a chime needs" {
  loud = Costs { ..costs, sound_per_tick: 1000 }
  var bench = Bench(with_hour_chime(runner()), Power { allowance: least + 624_000, costs: loud }, 0)
  bench.watch.raise_wrist(ticks_per_day)
  bench.run_until(ticks_per_day)
  expect bench.cuts.is_empty() and bench.notes.size == 2 * 156
  expect bench.watch.account().chimes == 624_000 and bench.watch.account().animation > 0
}

test "without the energy for every chime, some are cut whole and the figures pause" {
  loud = Costs { ..costs, sound_per_tick: 1000 }
  var bench = Bench(with_hour_chime(runner()), Power { allowance: least + 12_000, costs: loud }, 0)
  bench.run_until(time(3, 30))

  // Midnight's twelve calls are too many. One o'clock and two o'clock can be paid for.
  expect bench.cuts == [0, time(3, 0)].map(tick => Int(tick))
  expect bench.notes.size == 2 * 3 and bench.watch.account().animation == 0
  expect bench.screen == full_redraw(runner(), time(3, 30) - 1, false, 0)
}

test "a day runs with the largest costs and allowance, and with none at all" {
  (price, allowance) = each((u32(0), 0), (u32.max_value(), 1 << 56))
  extreme = Costs {
    sleep_per_tick: price,
    frame: price,
    draw_row: price,
    send_row: price,
    sound_per_tick: price,
  }

  var bench =
    Bench(with_hour_chime(runner()), Power { allowance, costs: extreme, unwatched: :every_4s }, 0)
  bench.run_until(ticks_per_day - 20)
  bench.watch.raise_wrist(u32.max_value())
  bench.run_until(ticks_per_day + 20)
  expect bench.screen == full_redraw(runner(), ticks_per_day + 19, true, ticks_per_day + 19)
  expect bench.cuts.is_empty() and bench.days[0].left() >= 0
}

test "a glance is boosted at any hour, since the even share falls through the day" {
  // By the end, over half of what was spare has gone, but no more than its share.
  var bench = Bench(runner(), Power { allowance: least + 1_600_000, costs }, 0)
  for hour in 0..24 {
    raise = time(hour, 30, 30)
    bench.run_until(raise)
    bench.watch.raise_wrist(80)
    bench.run_until(raise + 80)
    expect bench.animation_between(raise, raise + 80) == 80
  }

  expect bench.watch.account().left() < 1_600_000 / 2
}

test "a long look is boosted until half of the even share has gone, and no further" {
  var bench = Bench(runner(), Power { allowance: least + 1_600_000, costs }, 0)
  bench.watch.raise_wrist(ticks_per_day)
  for hour in [3, 12, 21] {
    bench.run_until(time(hour, 0))
    minutes_left = (24 - hour) * 60
    spare = bench.watch.account().left() - minutes_left * (ticks_per_minute + 46)
    even_share = 1_600_000 * minutes_left / 1440
    expect (spare - even_share / 2).abs() < even_share / 100
  }
}

test "the watch soon stops waking for a frame that it can't pay for" {
  // Only waking and sleeping are free. The figure fills the screen, and changes at every tick.
  rows = Costs { sleep_per_tick: 0, frame: 0, draw_row: 1000, send_row: 0, sound_per_tick: 0 }
  figure = Script {
    sprites: [Sprite.drawn(1, 12, (_, _) => :black)],
    poses: List.filled_by(2, x => Pose { sprite: 0, x: i32(30 + x), y: 0, ticks: 1 }),
    showtime: :all_day,
  }

  // The first frame is a full redraw, and so leaves one row short of the cost of another.
  power = Power { allowance: 1440 * 12_000 + 11_000, costs: rows, unwatched: :fps_16 }
  var bench = Bench(Design { ..runner(), scripts: [figure] }, power, 0), wakes = 0
  while bench.watch.next_wake < ticks_per_minute {
    bench.run_until(bench.watch.next_wake + 1)
    wakes += 1
  }

  expect bench.frames.map(frame => frame.purpose) == [:hands]
  expect wakes == 3
}

fn expect_no_blinking(seed: Int) {
  outing = random_outing(seed, 6000)
  var watch = outing.watch(), came_on: Int? = none
  for tick in outing.from..outing.until {
    if outing.is_up(tick) { watch.raise_wrist(1) }
    if not outing.is_up(tick) or tick % ticks_per_day == 0 { came_on = none }
    before = watch.account().animation
    watch.run_until(tick + 1, _ => {})
    if watch.works.painter.shown?.reading.second is not none {
      came_on = came_on else tick
    } else if came_on.take() is some(since) and tick < since + 160 {
      spare = watch.works.today.ledger.spare(false) + watch.account().animation - before
      expect spare < 2 * full_frame(outing.design, outing.power.costs)
    }
  }
}

test "the second hand goes early only with the wrist, at midnight or for want of two redraws" (
  seed: u32,
) {
  set_time_limit(120s)
  for i in 0..5 { expect_no_blinking(5 * Int(seed) + i) }
}
