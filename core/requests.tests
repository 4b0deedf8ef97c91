// Checks requests for the hour on README's face.
import ./bird_face { ample, millijoule }
import ./clock { ticks_per_day, time }
import ./featured { readme_design, slept }
import ./outing { Event, record_until }
import ./plain_face { face_of }
import ./watch { Power, Watch }

const usual = Power { ..ample, allowance: 3000 * millijoule }

fn events_until(edit watch: Watch, until: Int) -> List<Event> {
  var events = List<Event>()
  record_until(edit watch, until, edit events)
  events
}

fn notes_in(events: [Event]) -> List<Int> {
  events.filter_map(event => if event is :note(at, _) { some(at) } else { none })
}

fn cuts_in(events: [Event]) -> List<Int> {
  events.filter_map(event => if event is :chime_cut(at) { some(at) } else { none })
}

test "a request strikes the hour on the next tick, however often it's made" {
  from = time(15, 20)
  var watch = Watch(face_of(readme_design()), usual)
  before = events_until(edit watch, from + 5)
  for _ in 0..each(1, 3) { watch.request_hour() }
  expect watch.next_wake == from + 5
  expect notes_in(events_until(edit watch, from + 6)).map(at => at - from)
    == [5, 8, 13, 21, 24, 29, 37, 40, 45]

  others = before + events_until(edit watch, ticks_per_day)
  expect notes_in(others).size == 95 * 3 and cuts_in(others).is_empty()
  expect watch.account().chimes == 235_200_000
}

test "a raise doesn't put a request off, even if it only makes a glance longer" {
  var watch = Watch(face_of(readme_design()), Power { ..usual, watched: :every_minute })
  watch.raise_wrist(each(0, 80))
  _ = events_until(edit watch, 7)
  expect watch.next_wake > 7
  watch.request_hour()
  watch.raise_wrist(200)
  expect watch.next_wake == 7 and notes_in(events_until(edit watch, 8)).size == 12 * 3
}

test "a request gets all that timekeeping doesn't need, and not a nanojoule more" {
  (allowance, calls) = each((977_683_200, 10), (977_683_199, 0))
  from = time(22, 30)
  power = Power { ..usual, allowance, unwatched: none }
  var watch = Watch(face_of(readme_design()), power, from, slept)
  watch.request_hour()
  events = events_until(edit watch, ticks_per_day)
  expect notes_in(events).size == 3 * calls and watch.account().chimes == calls * 2_400_000
  expect cuts_in(events) == List.filled(Int(calls == 0), Int(from))
  expect events.count(event => event is :frame(frame) and frame.purpose is :hands) == 90
  expect watch.account().left() >= 0
}

test "a request plays even if a later chime is then cut" {
  from = time(20, 30)
  power = Power { ..usual, allowance: 1_046_860_800, unwatched: none }
  var watch = Watch(face_of(readme_design()), power, from, slept), left_alone = copy watch
  cued = events_until(edit left_alone, ticks_per_day)
  expect notes_in(cued).size == 9 * 3 and notes_in(cued)[0] == time(21, 0)

  watch.request_hour()
  events = events_until(edit watch, ticks_per_day)
  expect notes_in(events).size == 8 * 3 and notes_in(events)[0] == from
  expect cuts_in(events) == [time(21, 0)] and watch.account().chimes == 19_200_000
}
