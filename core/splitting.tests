// Checks that every row, frame, note, cut and account is the same however a run is split up.
import random
import ./outing { Kind, Outing, random_outing }
import ./outputs { Event, expect_same_events, frames_in, record_until }
import ./pace { Rate }
import ./plain_face { face_of }
import ./rehearsal { Plan, Rehearsal, ShowCut, Sound, Transfer, rehearse }

// Stops at random, sometimes twice at one tick, and there repeats part of what's left of a raise.
fn in_pieces(outing: Outing, seed: Int) -> List<Event> {
  var watch = outing.watch(), events = List<Event>(), rng = random.new(seed)
  var waiting = outing.raises[..], raised_until = 0
  while watch.now < outing.until {
    if outing.requests.has(watch.now) { watch.request_hour() }
    next_request = outing.requests.first_where(at => at > watch.now) else outing.until
    next_raise = waiting.first()?.at else outing.until
    stop = min(watch.now + rng.below(1 << rng.below(12)), min(next_raise, next_request))
    record_until(edit watch, stop, edit events)
    watch.raise_wrist(u32(rng.between(0, max(raised_until - stop, 0))))
    if waiting.first() is some(raise) and raise.at == stop {
      watch.raise_wrist(raise.ticks)
      raised_until = raise.at + raise.ticks
      waiting = waiting[1..]
    }
  }

  events + [:day_ended(watch.account())]
}

fn rehearsal_of(events: [Event], first_day: Int) -> Rehearsal {
  var done = Rehearsal {}, rows = List<u16>(), words = List<u64>()
  for event in events {
    match event {
      :row(y, row) => {
        rows.push(u16(y))
        words.extend(row)
      }
      :frame(frame) => if frame.rows_sent > 0 {
        done.transfers.push(Transfer { frame, rows, words })
        (rows, words) = ([], [])
      }
      :note(at, note) => done.sounds.push(Sound { at, note })
      :chime_cut(at) => done.chimes_cut.push(at)
      :show_cut(at, scene) => done.shows_cut.push(ShowCut { at, scene })
      :day_ended(account) => if account.day >= first_day { done.accounts.push(account) }
    }
  }

  done
}

fn expect_same_however_split(outing: Outing, seed: Int) {
  events = outing.events()
  expect_same_events(outing.when_polling(), events)
  expect_same_events(outing.when_sleeping(), events)
  expect_same_events(in_pieces(outing, seed), events)

  plan = Plan {
    from: outing.from,
    until: outing.until,
    raises: outing.raises.reversed(),
    account: outing.account,
    requests: outing.requests.reversed(),
  }

  expect rehearse(face_of(outing.design), outing.power, plan)
    == rehearsal_of(events, outing.from / 1_382_400)
}

test "all of the output is the same however the glances and the run are split up" (seed: u32) {
  set_time_limit(120s)
  for kind in Kind.all { expect_same_however_split(kind.outing(seed, 6000), seed) }
}

test "all of the output is the same however two hours are split up" {
  set_time_limit(120s)
  seed = each(0..8)
  for kind in Kind.all {
    expect_same_however_split(kind.outing(seed, 120 * 960), seed)
  }
}

test "the outings have every kind of output, and frames at every rate" {
  events = List.filled_by(100, seed => seed).flat_map(seed => random_outing(seed, 6000).events())
  expect events.count(event => event is :chime_cut(_)) > 10
  expect events.count(event => event is :note(_, _)) > 1000
  expect events.count(event => event is :day_ended(_)) > 110
  purposes = frames_in(events).map(frame => frame.purpose)
  expect purposes.has(:hide_second_hand)
  expect Rate.all.all(rate => purposes.has(:animation(rate)))
}
