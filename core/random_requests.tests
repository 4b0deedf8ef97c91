// Checks that requests do no harm on random faces, without the plain watch.
import ./energy { Account }
import ./outing { Outing, notes_due, notes_requested, outing_with_requests, timekeeping_after }
import ./outputs { Event, expect_same_events }

const day = 1_382_400

fn would_meet_cue(outing: Outing, request: Int) -> Bool {
  (last, note) = notes_requested(outing.design, request).last() else return false
  due = (request + 1).round_up(960)
  due < last + note.ticks and not notes_due(outing.design, due).is_empty()
}

test "no two notes ever overlap, and many requests go each way" {
  set_time_limit(120s)
  var played = 0, cut_while_busy = 0, cut_while_free = 0, gave_way = 0
  for seed in 0..500 {
    outing = outing_with_requests(seed, 6000)
    var busy_until = outing.from + (outing.account?.buzzer_ticks else 0)
    handed_on = busy_until
    for event in outing.events() {
      match event {
        :note(at, note) => {
          expect at >= busy_until
          played += Int(at > busy_until and at % 960 != 0)
          busy_until = at + note.ticks
        }
        :chime_cut(at) if outing.requests.has(at) => {
          if at < busy_until {
            cut_while_busy += 1
          } else if would_meet_cue(outing, at) {
            gave_way += 1
          } else {
            cut_while_free += 1
          }
        }
        :chime_cut(at) => expect at >= busy_until or at < handed_on
        else => {}
      }
    }
  }

  expect played > 500 and cut_while_busy > 200 and cut_while_free > 20 and gave_way > 50
}

fn expect_nothing_lost_to_requests(seed: Int) {
  var outing = outing_with_requests(seed, 6000)
  outing.power.costs.sound_per_tick = 0
  (events, without) = (outing.events(), Outing { ..outing, requests: [] }.events())

  // Each cued chime is heard just as it would have been.
  expect without.all(event => event is not :note(_, _) or events.has(event))

  busy_until = outing.from + (outing.account?.buzzer_ticks else 0)
  expect_same_events(
    without_sound(events.filter(event => event is not :chime_cut(_))),
    without_sound(without.filter(event => not (event is :chime_cut(at) and at < busy_until))),
  )
}

test "requests that take no energy change no cued chime, show, frame or spending" (seed: u32) {
  set_time_limit(120s)
  expect_nothing_lost_to_requests(seed)
}

fn without_sound(events: [Event]) -> List<Event> {
  events.filter_map(event => match event {
    :note(_, _) => none
    :day_ended(account) => some(Event.day_ended(Account { ..account, buzzer_ticks: 0 }))
    else => some(event)
  })
}

test "a button that's stuck down leaves the hands enough to reach midnight" (seed: u32) {
  set_time_limit(120s)
  outing = outing_with_requests(seed, 6000)
  var watch = outing.watch()
  midnight = (outing.from / day + 1) * day
  for tick in outing.from..min(outing.from + 20_000, midnight) {
    watch.request_hour()
    watch.run_until(tick + 1, _ => {})
  }

  expect watch.account().left()
    >= timekeeping_after(outing.design, outing.power.costs, watch.now - 1)
}
