// Checks requests for the hour on README's face.
import ./chime { Chime, Note }
import ./clock { Tick, ticks_per_day, time }
import ./cue { Cue }
import ./outputs { cuts_in, events_until, frames_in, frames_of, notes_in }
import ./plain_face { Design, face_of }
import ./readme_face {
  all_shows_cut, call, calls_from, is_whole, millijoule, power_of, readme_design, rehearsed, slept,
  usual, with_cuckoo, with_dear_ping, with_ping,
}
import ./rehearsal { Plan, Rehearsal, Sound }
import ./watch { Power, Watch }

test "a request strikes the hour on the next tick, however often it's made" {
  from = time(15, 20)
  var watch = Watch(face_of(readme_design()), usual)
  before = events_until(edit watch, from + 5)
  for _ in 0..each(1, 3) { watch.request_hour() }
  expect watch.next_wake == from + 5
  expect notes_in(events_until(edit watch, from + 6)).map(at => at - from)
    == [5, 8, 13, 21, 24, 29, 37, 40, 45]

  others = before + events_until(edit watch, ticks_per_day)
  expect notes_in(others).size == 95 * 3 and cuts_in(others).is_empty()
  expect watch.account().chimes == 235_200_000
}

test "a raise doesn't put a request off, even if it only makes a glance longer" {
  var watch = Watch(face_of(readme_design()), Power { ..usual, watched: :every_minute })
  watch.raise_wrist(each(0, 80))
  _ = events_until(edit watch, 7)
  expect watch.next_wake > 7
  watch.request_hour()
  watch.raise_wrist(200)
  expect watch.next_wake == 7 and notes_in(events_until(edit watch, 8)).size == 12 * 3
}

test "a request gets all that timekeeping doesn't need, and not a nanojoule more" {
  (allowance, calls) = each((977_683_200, 10), (977_683_199, 0))
  from = time(22, 30)
  power = Power { ..usual, allowance, unwatched: none }
  var watch = Watch(face_of(readme_design()), power, from, slept)
  watch.request_hour()
  events = events_until(edit watch, ticks_per_day)
  expect notes_in(events).size == 3 * calls and watch.account().chimes == calls * 2_400_000
  expect cuts_in(events) == List.filled(Int(calls == 0), Int(from))
  expect frames_in(events).count(frame => frame.purpose is :hands) == 90
  expect watch.account().left() >= 0
}

test "a request plays even if a later chime is then cut" {
  from = time(20, 30)
  power = Power { ..usual, allowance: 1_046_860_800, unwatched: none }
  var watch = Watch(face_of(readme_design()), power, from, slept), left_alone = copy watch
  cued = events_until(edit left_alone, ticks_per_day)
  expect notes_in(cued).size == 9 * 3 and notes_in(cued)[0] == time(21, 0)

  watch.request_hour()
  events = events_until(edit watch, ticks_per_day)
  expect notes_in(events).size == 8 * 3 and notes_in(events)[0] == from
  expect cuts_in(events) == [time(21, 0)] and watch.account().chimes == 19_200_000
}

test "a plan's requests may be in any order, repeated, or outside the rehearsal" {
  done =
    rehearsed(Plan { requests: [time(23, 10), time(0, 30), time(23, 10), time(9, 30, day: 1)] })
  expect done.sounds
    == calls_from(time(0, 30), 12) + rehearsed(Plan {}).sounds + calls_from(time(23, 10), 11)
  expect done.chimes_cut.is_empty() and done.accounts[0].chimes == 283_200_000
}

test "a rehearsal takes requests from its first tick to its last, even beside previews" {
  (from, until) = (time(1, 0), time(1, 1))
  plan = Plan { from, until, previews: [from, until - 1] }
  expect rehearsed(Plan { ..plan, requests: [from - 1, until] }) == rehearsed(plan)
  expect rehearsed(Plan { ..plan, requests: [until - 1, from] }).sounds
    == calls_from(from, 1) + calls_from(until - 1, 1)
}

test "a request on a day's last tick strikes 11, and that day pays for it" {
  done = rehearsed(Plan { until: time(1, 0, day: 1), requests: [ticks_per_day - 1] })
  expect done.sounds[95 * 3..] == calls_from(ticks_per_day - 1, 11)
  expect done.accounts.map(account => Int(account.chimes)) == [254_400_000, 0]
}

test "a request at midnight strikes 12, and the new day pays for it" {
  done = rehearsed(Plan { from: time(23, 0), until: time(1, 0, day: 1), requests: [ticks_per_day] })
  expect done.sounds == calls_from(ticks_per_day, 12)
  expect done.accounts.map(account => Int(account.chimes)) == [0, 28_800_000]
}

test "a request draws no frame, and starts no show" {
  set_time_limit(120s)
  (at, power) = (time(15, 20) + 5, Power { ..usual, allowance: 10_000 * millijoule })
  done = rehearsed(Plan { requests: [at] }, with_cuckoo(), power)
  without = rehearsed(Plan {}, with_cuckoo(), power)
  expect done.sounds == (without.sounds + calls_from(at, 3)).sorted_by(sound => sound.at)
  expect done.transfers == without.transfers and done.accounts[0].shows == 2_374_120
}

test "a request plays only the hour chime, and does nothing on a face without one" {
  cue = Cue { first: 8 * 60 + 30, last: 20 * 60 + 30 }
  ping = Chime { notes: [Note { hertz: 880, ticks: 2 }], cue }
  at = time(15, 40)
  both = Design { ..readme_design(), chimes: [ping, call] }
  expect rehearsed(Plan { requests: [at] }, both).sounds
    == (rehearsed(Plan {}, both).sounds + calls_from(at, 3)).sorted_by(sound => sound.at)

  no_call = Design { ..both, chimes: List.filled(each(0, 1), ping) }
  expect rehearsed(Plan { requests: [at] }, no_call) == rehearsed(Plan {}, no_call)
}

test "a request is cut while a cued chime has the buzzer, and that cuts nothing else" {
  plan = Plan { from: time(14, 59), until: time(15, 1) }
  without = rehearsed(plan, with_cuckoo())
  at = time(15, 0) + each(0, 1, 47)
  expect rehearsed(Plan { ..plan, requests: [at] }, with_cuckoo())
    == Rehearsal { ..without, chimes_cut: [at] }
  expect rehearsed(Plan { ..plan, requests: [at, time(15, 0) + 48] }, with_cuckoo()).sounds
    == calls_from(time(15, 0), 3) + calls_from(time(15, 0) + 48, 3)
}

test "a request is cut while another has the buzzer, even after midnight" {
  from = ticks_per_day - 1
  done = rehearsed(Plan { from, until: from + 960, requests: [from, from + 175, from + 176] })
  expect done.sounds == calls_from(from, 11) + calls_from(from + 176, 12)
  expect done.chimes_cut == [from + 175]
}

test "a request is cut if it would still have the buzzer when the hour's call is due" {
  at = time(15, 0) - each(31, 1)
  done = rehearsed(Plan { requests: [at] }, with_cuckoo())
  expect done.chimes_cut == [at] and done.sounds == rehearsed(Plan {}).sounds
  expect done.accounts[0].chimes == 228_000_000 and done.accounts[0].shows == 2_374_120
  for hour in 8..=21 { expect is_whole(done, hour) }
}

test "a request that ends just as the hour's call is due plays" {
  at = time(15, 0) - 32
  done = rehearsed(Plan { requests: [at] }, with_cuckoo())
  expect done.sounds == (rehearsed(Plan {}).sounds + calls_from(at, 2)).sorted_by(sound => sound.at)
  expect done.chimes_cut.is_empty() and done.shows_cut.is_empty() and is_whole(done, 15)
  expect done.accounts[0].chimes == 232_800_000
}

test "a request gives way to the next day's first chime" {
  (early, calls) = each((176, 11), (175, 0))
  at = ticks_per_day - early
  plan = Plan { from: time(23, 0), until: ticks_per_day + 1, requests: [at] }
  done = rehearsed(plan, with_ping(0, 2))
  expect done.sounds
    == calls_from(at, calls) + [Sound { at: ticks_per_day, note: Note { hertz: 880, ticks: 2 } }]
  expect done.chimes_cut == List.filled(Int(calls == 0), Tick(at))
}

test "a request gives way even to a chime that then can't be paid for" {
  due = time(22, 0)
  plan = Plan { from: due - 100, until: due + 1, requests: [due - 1] }
  done = rehearsed(plan, with_ping(22 * 60, 20_000))
  expect done.chimes_cut == [due - 1, due] and done.accounts[0].chimes == 0
}

test "a request plays on the tick of a cued chime that was cut for energy" {
  due = time(22, 0)
  done = rehearsed(Plan { from: time(21, 59), requests: [due] }, with_dear_ping())
  expect done.chimes_cut == [due] and done.sounds == calls_from(due, 10)
  expect done.accounts[0].chimes == 24_000_000
}

test "on the sure allowance, one request can cut the last call and every show" {
  at = time(0, 30)
  done = rehearsed(Plan { requests: [at] }, with_cuckoo(), power_of(1_089_315_120))
  expect done.sounds.filter(sound => sound.at < time(8, 0)) == calls_from(at, 12)
  expect done.chimes_cut == [time(21, 0)] and done.shows_cut == all_shows_cut
  expect done.accounts[0].chimes == 235_200_000 and done.accounts[0].shows == 0
}

test "a chime that began before the watch did doesn't have the buzzer" {
  from = time(15, 0) + 1
  expect rehearsed(Plan { from, until: from + 1, requests: [from] }).sounds == calls_from(from, 3)
}

// Each show lasts twice as long as its call.
fn with_slow_cuckoo() -> Design {
  var design = with_cuckoo()
  for edit pose in design.scripts[1].poses { pose.ticks *= 2 }
  design
}

// As the call ends, the allowance leaves just enough for nine more calls and the rest of the show,
// or a nanojoule less.
test "a request doesn't take what a show needs to finish" {
  (allowance, calls) = each((1_050_789_380, 18), (1_050_789_379, 9))
  plan = Plan { from: time(21, 0), requests: [time(21, 0) + 144], account: slept }
  done = rehearsed(plan, with_slow_cuckoo(), Power { ..usual, allowance, unwatched: none })
  expect done.sounds.size == 3 * calls and done.chimes_cut.size == Int(calls == 9)
  expect frames_of(done).count(frame => frame.purpose is :show) == 19
  expect done.accounts[0].left() >= 0
}

// The allowance covers timekeeping, the 20:00 show, both calls and the request, or a nanojoule
// less.
test "a request doesn't leave a show to finish on a later chime's energy" {
  (allowance, is_cut) = each((1_103_354_380, false), (1_103_354_379, true))
  at = time(20, 0) + 128
  plan = Plan { from: time(20, 0), requests: [at], account: slept }
  done = rehearsed(plan, with_slow_cuckoo(), Power { ..usual, allowance, unwatched: none })
  expect done.chimes_cut.has(at) == is_cut and done.chimes_cut.size == Int(is_cut)
  expect done.sounds.last_items(27) == calls_from(time(21, 0), 9)
}
