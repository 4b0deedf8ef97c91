// Compares the watch with the plain one, at every tick of random outings.
import ./bitmap { Bitmap }
import ./cue { Cue }
import ./energy { Costs }
import ./hands { Hand }
import ./outing { Kind, Outing, random_outing }
import ./outputs { Event, expect_same_events, record_until }
import ./plain_face { Design, full_redraw, random_design }
import ./plain_watch { PlainWatch }
import ./rehearsal { Raise }
import ./watch { Power }

const width = 66
const height = 6

// The plain watch says when each frame is due, and so which tick's poses should be on the screen.
// That's compared with a full redraw at every `stride`th wake.
fn expect_plain(outing: Outing, stride: Int) {
  var watch = outing.watch(), plain = PlainWatch(outing)
  var screen = Bitmap.blank(width, height), waiting = outing.raises[..], wakes = 0
  for tick in outing.from..outing.until {
    while waiting.first() is some(raise) and raise.at == tick {
      watch.raise_wrist(raise.ticks)
      waiting = waiting[1..]
    }

    if outing.requests.has(tick) { watch.request_hour() }
    is_awake = plain.run(tick)
    expect (watch.next_wake == tick) == is_awake

    var events = List<Event>()
    record_until(edit watch, tick + 1, edit events)
    expect_same_events(events, replace(edit plain.events, []))
    expect watch.account() == plain.account and plain.account.left() >= 0
    for event in events {
      if event is :row(y, words) { _ = screen.store_row(y, words) }
    }

    if is_awake and wakes % stride == 0 {
      star = plain.show?.scene
      expect screen == full_redraw(outing.design, tick, plain.has_second, plain.scenes_at, star)
    }

    wakes += Int(is_awake)
  }
}

test "a watch does all that the plain one does, and nothing else, at any time of day" (seed: u32) {
  set_time_limit(120s)
  expect_plain(each(Kind.all).outing(seed, 6000), stride: 7)
}

// The kinds share the test above's budget for generated seeds, so most of the runs are here.
test "a watch agrees with the plain one on many short outings" {
  set_time_limit(120s)
  (kind, count, ticks, stride) = each(
    (Kind.basic, 1000, 2000, 101),
    (Kind.basic, 1000, 6000, 7),
    (Kind.with_shows, 500, 3000, 31),
    (Kind.with_shows, 300, 6000, 7),
    (Kind.with_requests, 1000, 3000, 101),
    (Kind.with_requests, 300, 6000, 7),
  )

  for seed in 0..count { expect_plain(kind.outing(seed, ticks), stride) }
}

test "a watch agrees with the plain one when paused scenes keep ending" {
  set_time_limit(120s)
  for seed in 0..200 {
    var outing = random_outing(seed, 6000)
    outing.power.unwatched = none
    for edit script in outing.design.scripts {
      script.showtime = :cued(Cue { interval: 2, loops: :hour_count })
    }

    expect_plain(outing, stride: 101)
  }
}

test "a watch agrees with the plain one when the wrist is stuck up before an empty stage" {
  set_time_limit(120s)
  var design = Design { ..random_design(each(0..3), width, height), scripts: [] }
  design.hands.second = Hand { length: 12 }
  design.hands.minute = Hand { length: 70, width: 140, tail: 70 }
  costs = Costs { sleep_per_tick: 0, frame: 50, draw_row: 50, send_row: 0, sound_per_tick: 0 }
  power = Power { allowance: (1440 + 60) * 350, costs }
  raises = List.filled_by(2, i => Raise { at: i * 400 * 960, ticks: 399 * 960 })
  expect_plain(
    Outing { design, power, from: 0, until: 540 * 960, raises, account: none },
    stride: 101,
  )
}

test "a watch agrees with the plain one for a day and a night" {
  set_time_limit(120s)
  (kind, count) = each((Kind.basic, 8), (Kind.with_shows, 4), (Kind.with_requests, 4))
  expect_plain(kind.outing(each(0..count), 30 * 60 * 960), stride: 1009)
}
