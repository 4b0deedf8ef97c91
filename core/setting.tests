// Checks what a new watch takes over from the old one when the wearer changes the time or the face.
import random
import ./clock { Tick, ticks_per_day, time }
import ./energy { Account, Costs }
import ./face { Face }
import ./hands { Hand }
import ./outing { random_outing }
import ./outputs {
  Event, animated_at, animation_in, cuts_in, events_until, frames_of, notes_in, reports_in,
}
import ./plain_face { face_of, full_redraw }
import ./readme_face {
  ample, bird, bird_alone, millijoule, power_of, readme_design, set_time, usual, with_cuckoo,
}
import ./rehearsal { Plan, rehearse }
import ./watch { AllowanceTooSmall, Frame, Power, Watch }

fn bird_face() -> Face { face_of(bird_alone()) }
fn theater() -> Face { face_of(with_cuckoo()) }

// Runs the watch, and returns what a meter on its battery would say that took.
fn metered_run(edit watch: Watch, until: Tick, costs: Costs) -> Int {
  ticks = until - watch.now
  metered(events_until(edit watch, until), ticks, costs)
}

fn metered(events: [Event], ticks: Int, costs: Costs) -> Int {
  ticks * costs.sleep_per_tick + events.sum(event => match event {
    :frame(frame) => Int(frame.energy)
    :note(_, note) if note.hertz > 0 => note.ticks * costs.sound_per_tick
    else => 0
  })
}

test "a day in which the time is set at 18:00 stays within its allowance" {
  power = power_of(1000 * millijoule)
  var watch = Watch(bird_face(), power)
  before = metered_run(edit watch, time(18, 0), power.costs)
  set_time(edit watch, bird_face(), power, time(18, 0))
  expect before + metered_run(edit watch, ticks_per_day, power.costs) <= power.allowance
}

test "skipped time is free and repeated time is paid for again, in a watch and in a rehearsal" {
  (hour, sleep) = each((18, 829_440_000), (17, 864_000_000), (19, 794_880_000))
  power = power_of(1000 * millijoule)
  var watch = Watch(bird_face(), power)
  before = metered_run(edit watch, time(18, 0), power.costs)
  evening = rehearse(bird_face(), power, Plan { from: time(hour, 0), account: watch.account() })
  set_time(edit watch, bird_face(), power, time(hour, 0))
  spent = before + metered_run(edit watch, ticks_per_day, power.costs)
  expect watch.account().sleep == sleep and watch.account().spent() == spent
  expect spent <= power.allowance and evening.accounts == [watch.account()]
  for later in hour..24 {
    expect animated_at(evening).any(at => at / time(1, 0) == later)
  }
}

const costly = Account {
  day: 0,
  allowance: 3000 * millijoule,
  sleep: 650 * millijoule,
  hands: 10 * millijoule,
  chimes: 40 * millijoule,
  animation: 100 * millijoule,
}

test "the allowance has to cover what's carried and the rest of the day, and that's enough" {
  account = Account { ..costly, day: each(0, 1) }
  (from, needed) = (time(18, 0), 1_014_732_800)
  previews = List.filled_by(360, minute => Tick(from + minute * 960))
  plan = Plan { from, until: ticks_per_day + 1, previews, account }
  short = power_of(each(0, needed - 1))
  expect Watch(bird_face(), short, from, account) fails AllowanceTooSmall { needed: 1_014_732_800 }

  expect rehearse(bird_face(), short, plan) fails AllowanceTooSmall { needed: 1_014_732_800 }

  power = power_of(needed)
  expect Watch(bird_face(), power, from, account).account()
    == Account { ..costly, allowance: needed }
  done = rehearse(bird_face(), power, plan)
  moves = animated_at(done)
  for preview in done.previews {
    scenes_at = moves.last_where(move => move <= preview.at) else from
    expect preview.picture == full_redraw(bird_alone(), preview.at, false, scenes_at)
  }

  // The next day has spent only what its own first tick did.
  first_frames = frames_of(done).filter(frame => frame.at == ticks_per_day)
  expect done.accounts.map(each => Int(each.day)) == [0, 1] and done.accounts[0].left() >= 0
  expect done.accounts[1].spent() == 600 + first_frames.sum(frame => frame.energy)
}

test "a watch that could finish today is still refused if it couldn't keep time tomorrow" {
  power = power_of(858_931_199)
  expect Watch(bird_face(), power, time(23, 59), costly) fails AllowanceTooSmall {
    needed: 858_931_200,
  }
}

test "the largest account is refused, even for the last tick of a day" {
  most = 1 << 56
  account = Account {
    day: most,
    allowance: 0,
    sleep: most,
    hands: most,
    chimes: most,
    animation: most,
  }

  power = power_of(most)

  // Four times the most, and 600 + 20,480.
  expect Watch(bird_face(), power, ticks_per_day - 1, account) fails AllowanceTooSmall {
    needed: 0x400_0000_0000_5258,
  }
}

test "a rehearsal neither carries an earlier day's spending nor lists that day" {
  power = power_of(1000 * millijoule)
  plan = Plan { from: time(18, 0, day: 1), until: time(0, 1, day: 2) }
  expect rehearse(bird_face(), power, Plan { ..plan, account: costly })
    == rehearse(bird_face(), power, plan)
}

// The clock goes forward or back, even to an earlier day, but never passes a midnight. Each change
// may bring another face, with its own chimes and costs. If it's refused, the old watch carries on.
test "however often the time and the face change, a day's spending is all in one account" (
  seed: u32,
) {
  set_time_limit(120s)
  var rng = random.new(seed), worn = random_outing(seed, 6000)
  var watch = Watch(face_of(worn.design), worn.power, time(0, 0, day: 20)), day = 20, spent = 0
  for _ in 0..rng.between(1, 20) {
    next = if rng.chance(0.5) { worn } else { random_outing(rng.below(1 << 32), 6000) }
    next_day = day - Int(rng.chance(0.2))
    start = next_day * ticks_per_day + rng.below(ticks_per_day)
    {
      set_time(edit watch, face_of(next.design), next.power, start)
      (worn, day) = (next, next_day)
    } catch AllowanceTooSmall(_) {}

    watch.raise_wrist(u32(rng.below(400)))
    until = min(watch.now + rng.below(1 << rng.below(20)), (day + 1) * ticks_per_day)
    spent += metered_run(edit watch, until, worn.power.costs)
    expect spent <= worn.power.allowance
  }

  expect watch.account().spent() == spent
}

test "a call that's due again is cut, with its show, until the old watch's call is over" {
  (back, is_cut) = each((8, true), (39, true), (40, false))
  three = time(15, 0)
  var watch = Watch(theater(), usual, time(14, 59))
  expect notes_in(events_until(edit watch, three + 8)).size == 3 * 3
  set_time(edit watch, theater(), usual, three - back)
  events = events_until(edit watch, time(15, 1))
  expect notes_in(events).size == if is_cut { 0 } else { 3 * 3 }
  expect cuts_in(events) == List.filled(Int(is_cut), Int(three))
  expect events.has(:show_cut(three, 1)) == is_cut
  expect (Int(watch.account().chimes), Int(watch.account().shows))
    == if is_cut { (7_200_000, 22_240) } else { (14_400_000, 101_720) }
}

test "a call and a show that the clock is set forward over are neither played nor reported" {
  var watch = Watch(theater(), usual, time(14, 59))
  before = events_until(edit watch, time(15, 0) - 8)
  set_time(edit watch, theater(), usual, time(15, 0) + 8)
  events = before + events_until(edit watch, time(15, 1))
  expect not events.any(event => event is :note(_, _) | :chime_cut(_) | :show_cut(_, _))
  account = watch.account()
  expect account.sleep == 1_142_400 and account.chimes == 0 and account.shows == 0
}

test "a request is cut until the old watch's is over, however often and to whatever day it's set" {
  (wait, is_cut) = each((0, true), (159, true), (160, false))
  var watch = Watch(theater(), usual, time(11, 20))
  watch.request_hour()
  expect notes_in(events_until(edit watch, time(11, 20) + 16)).size == 11 * 3

  start = time(11, 20, day: each(0, 1)) + 16
  for _ in 0..each(1, 2) { set_time(edit watch, theater(), usual, start) }
  _ = events_until(edit watch, start + wait)
  watch.request_hour()
  events = events_until(edit watch, start + wait + 1)
  expect notes_in(events).size == if is_cut { 0 } else { 11 * 3 }
  expect cuts_in(events) == List.filled(Int(is_cut), start + wait)
}

test "the longest chime that can be handed on holds the buzzer up to the clock's last tick" {
  (from, until) = ((1 << 48) - 100, 1 << 48)
  account = Account { day: 0, allowance: 0, buzzer_ticks: u32.max_value() }
  done = rehearse(theater(), usual, Plan { from, until, account, requests: [until - 1] })
  expect done.chimes_cut == [until - 1] and done.accounts[0].buzzer_ticks == u32.max_value() - 100
}

// The frames of animation from 18:00 to midnight, if the wrist is up until then, and the watch is
// set to the same tick at each of these.
fn evening_after(face: Face, power: Power, settings: [Int], raised_after: Int = 0) -> List<Frame> {
  evening = time(18, 0)
  var watch = Watch(face, power)
  watch.raise_wrist(u32(evening))
  for tick in settings {
    watch.run_until(tick, _ => {})
    set_time(edit watch, face, power, tick)
    watch.run_until(tick + raised_after, _ => {})
    watch.raise_wrist(u32(evening - watch.now))
  }

  watch.run_until(evening, _ => {})
  animation_in(events_until(edit watch, ticks_per_day))
}

test "a stuck wrist doesn't starve the evening if the watch is set each hour or each minute" {
  hourly = List.filled_by(18, hour => Int(time(hour, 20)))
  each_minute = List.filled_by(18 * 60, minute => minute * 960)
  frames = evening_after(face_of(readme_design()), usual, each(hourly, each_minute))
  expect frames.count(frame => frame.at < time(22, 0)) >= 3000
  expect frames.sum(frame => frame.energy) >= 90 * millijoule
}

// Left alone, this face gets 491 frames from 18:00 to 22:00.
test "a stuck wrist doesn't get a hold of the second hand from each new watch" {
  var design = readme_design()
  design.hands.second = Hand { length: 7, tail: 3 }
  power = power_of(1400 * millijoule)
  frames = evening_after(face_of(design), power, List.filled_by(18 * 60, minute => minute * 960))
  expect frames.count(frame => frame.at < time(22, 0)) >= 450
}

// A new watch's first frame is a full redraw, so the day has enough for one more in each minute.
// The days are fixed, since a bird that seldom changes can keep more than the promised half of its
// share when it's left alone.
test "however often the watch is set, a stuck wrist leaves the evening most of what it had" {
  set_time_limit(120s)
  var rng = random.new(each(0..24)), design = with_cuckoo()
  design.scripts[0] = bird(List.filled_by(rng.between(2, 4), _ => rng.between(1, 20)))
  if rng.chance(0.5) { design.hands.second = Hand { length: 7, tail: 3 } }
  face = face_of(design)
  spare = rng.between(60, 120 << rng.below(5)) * millijoule
  power = power_of(Int(face.sure_allowance(ample.costs)) + spare)

  (minutes, offset) = ([1, 1, 2, 10, 60][rng.below(5)], rng.below(2) * rng.below(900))
  settings = List.filled_by(18 * 60 / minutes, i => i * minutes * 960 + offset)
  frames = evening_after(face, power, settings, raised_after: rng.below(2) * rng.below(60))
  undisturbed = evening_after(face, power, [])
  expect 10 * frames.sum(frame => frame.energy) >= 9 * undisturbed.sum(frame => frame.energy)
}

test "near the sure allowance, setting the watch halfway through each minute costs a call" {
  (face, power) = (face_of(readme_design()), power_of(1100 * millijoule))
  var watch = Watch(face, power), cuts = List<Int>()
  for minute in 0..18 * 60 {
    cuts += cuts_in(events_until(edit watch, minute * 960 + 480))
    set_time(edit watch, face, power, watch.now)
  }

  cuts += cuts_in(events_until(edit watch, ticks_per_day))
  expect cuts == [time(21, 0)]
}

test "a glance is still boosted after the watch is set in the evening" {
  face = face_of(readme_design())
  var watch = Watch(face, usual)
  watch.run_until(time(18, 20), _ => {})
  set_time(edit watch, face, usual, watch.now)
  watch.run_until(time(18, 21), _ => {})
  watch.raise_wrist(80)
  frames = animation_in(events_until(edit watch, time(18, 21) + 80))
  expect frames.size >= 17 and frames.all(frame => frame.purpose == :animation(:fps_16))
}

test "a watch that's replaced at midnight, or set across it, still reports the day" {
  (gap, sleep) = each((0, 829_440_000), (8, 829_435_200))
  var watch = Watch(theater(), usual)
  watch.run_until(ticks_per_day - gap, _ => {})
  yesterday = watch.account()
  expect yesterday.day == 0 and yesterday.sleep == sleep and yesterday.chimes == 228_000_000

  set_time(edit watch, theater(), usual, ticks_per_day + gap)
  expect watch.account() == Account { day: 1, allowance: usual.allowance }
  events = events_until(edit watch, time(1, 0, day: 1))
  expect events[0] == :day_ended(yesterday) and reports_in(events).size == 1
}

test "a day that the clock is set back into is reported again" {
  var watch = Watch(theater(), usual)
  expect reports_in(events_until(edit watch, ticks_per_day + 8)).map(each => Int(each.day)) == [0]
  set_time(edit watch, theater(), usual, ticks_per_day - 8)
  expect reports_in(events_until(edit watch, time(1, 0, day: 1)))
    == [Account { day: 0, allowance: usual.allowance, sleep: 9600, hands: 34_960 }]
}

test "setting the next day and then correcting it gives a fresh allowance" {
  var watch = Watch(theater(), usual)
  var events = events_until(edit watch, time(18, 20))
  first = watch.account()
  set_time(edit watch, theater(), usual, time(18, 20, day: 1))
  events += events_until(edit watch, watch.now + 1)
  set_time(edit watch, theater(), usual, time(18, 20))
  expect first.day == 0 and reports_in(events) == [first]
  expect watch.account()
    == Account { day: 0, allowance: usual.allowance, sleep: 600, hands: 20_480 }
}

test "a watch that's replaced before it has run a tick reports nothing" {
  var watch = Watch(theater(), usual, ticks_per_day, costly)
  expect events_until(edit watch, ticks_per_day).is_empty()
  set_time(edit watch, theater(), usual, ticks_per_day)
  expect reports_in(events_until(edit watch, time(1, 0, day: 1))).is_empty()
}

// The clock goes to any of the nearby days, often close to a midnight, and may run through one.
test "however the time is set, all that's spent is reported once, as soon as its day is over" (
  seed: u32,
) {
  set_time_limit(120s)
  var rng = random.new(seed), worn = random_outing(seed, 6000)
  (face, power) = (face_of(worn.design), Power { ..worn.power, allowance: 1 << 50 })
  var watch = Watch(face, power, time(23, 59, day: 100)), spent = 0, reported = 0
  for _ in 0..rng.between(1, 20) {
    midnight = watch.now.round_up(ticks_per_day)
    until = if midnight - watch.now < 2000 and rng.chance(0.5) {
      midnight
    } else {
      watch.now + rng.below(2000)
    }

    ticks = max(until - watch.now, 1)
    events = events_until(edit watch, watch.now + ticks)
    spent += metered(events, ticks, power.costs)
    reported += reports_in(events).sum(account => account.spent())
    expect reported + watch.account().spent() == spent

    near = (watch.now / ticks_per_day + rng.between(-1, 2)) * ticks_per_day
    start = if rng.chance(0.3) {
      Int(watch.now)
    } else {
      near + rng.between(-1, 1) * rng.below(1 << rng.below(20))
    }

    set_time(edit watch, face, power, start)
  }
}
