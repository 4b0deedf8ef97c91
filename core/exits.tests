// Checks that a scene which has ended leaves the screen, though the figures are paused.
import ./chime { Chime, Note }
import ./clock { ticks_per_day, time }
import ./cue { Cue }
import ./energy { Account }
import ./outing { chimes_from, full_frame, random_outing, timekeeping_after }
import ./outputs { animated_at, animation_in, events_until, frames_of }
import ./plain_face { Design, Script, face_of, full_redraw, shows_ended_scene }
import ./readme_face { bird, design_with, film, usual }
import ./rehearsal { Plan, Raise, rehearse }
import ./watch { Power }

const paused = Power { ..usual, unwatched: none }

const night = Plan {
  from: time(21, 0),
  until: time(7, 0, day: 1),
  raises: [Raise { at: time(22, 0), ticks: 64 }],
  previews: [time(22, 1) - 1, time(22, 1)],
}

// The cuckoo is out for 15 seconds from 22:00.
fn bird_and_cuckoo() -> Design {
  cue = Cue { first: 22 * 60, last: 22 * 60, loops: :times(10) }
  design_with([bird([5, 4]), Script { ..bird([24], y: 10), showtime: :cued(cue) }])
}

test "a cuckoo that was out as the wrist fell is gone as the next minute begins" {
  done = rehearse(face_of(bird_and_cuckoo()), paused, night)
  expect done.previews.map(preview => preview.picture.is_black(20, 10)) == [true, false]

  // The bird is in its first pose, and then its second.
  expect done.previews.map(preview => preview.picture.is_black(20, 2)) == [true, false]
  expect done.previews[1].picture == full_redraw(bird_and_cuckoo(), time(22, 1), false, time(22, 1))

  frames = frames_of(done).filter(frame => frame.purpose != :hands)
  [last] = frames.filter(frame => frame.at >= time(22, 0, 4)) else panic("there's just one")
  expect last.at == time(22, 1) and last.purpose == :animation(:every_minute)
  expect done.accounts[0].animation == frames.sum(frame => frame.energy)
}

test "an entrance alone draws nothing" {
  done = rehearse(face_of(bird_and_cuckoo()), paused, Plan { ..night, raises: [] })
  expect animated_at(done).is_empty() and done.accounts.all(account => account.animation == 0)
  expect film(done).all(((_, picture)) => not picture.is_black(20, 10))
}

test "the cuckoo waits while a chime needs the energy, and goes as that chime is cut" {
  cue = Cue { first: 22 * 60 + 10, last: 22 * 60 + 10 }
  chime = Chime { notes: [Note { hertz: 659, ticks: 20_000 }], cue }
  plan = Plan { ..night, from: time(22, 0), raises: [], previews: [time(22, 10) - 1, time(22, 10)] }
  done = rehearse(face_of(Design { ..bird_and_cuckoo(), chimes: [chime] }), paused, plan)
  expect done.previews.map(preview => preview.picture.is_black(20, 10)) == [true, false]
  expect animated_at(done) == [time(22, 10)] and done.chimes_cut == [time(22, 10)]
}

test "with nothing set aside, the cuckoo waits until the minutes have saved enough" {
  // This leaves just two hours of sleep and of full redraws.
  sleep = paused.allowance - 120 * (960 * 600 + 20_480)
  account = Account { day: 0, allowance: paused.allowance, sleep }
  plan = Plan { ..night, from: time(22, 0), raises: [], account }
  done = rehearse(face_of(bird_and_cuckoo()), paused, plan)
  [at] = animated_at(done) else panic("there's just one")
  expect time(22, 1) < at < ticks_per_day and at % 960 == 0
}

test "a cuckoo that was paused beyond an edge of the screen needs no frame" {
  // It's 5 by 3 pixels, and the screen is 28 by 16.
  (places, frames) = each(
    ([(-5, 10), (28, 10), (20, -3), (20, 16)], 0),
    ([(-4, 10), (27, 10), (20, -2), (20, 15)], 1),
  )

  for (x, y) in places {
    var design = bird_and_cuckoo()
    edit pose = design.scripts[1].poses[0]
    (pose.x, pose.y) = (i32(x), i32(y))
    expect animated_at(rehearse(face_of(design), paused, night)).count(at => at >= time(22, 1))
      == frames
  }
}

// Returns how many frames took a scene off.
fn expect_only_exits(seed: Int) -> Int {
  var outing = random_outing(seed, 20 * 960)
  outing.power.unwatched = none
  (design, costs) = (outing.design, outing.power.costs)
  var watch = outing.watch(), scenes_at = outing.from, exits = 0
  for tick in outing.from..outing.until {
    is_up = outing.is_up(tick)
    if is_up { watch.raise_wrist(1) }
    is_due = tick % 960 == 0 and shows_ended_scene(design, scenes_at, tick)
    if tick < watch.next_wake and not is_due {
      watch.run_until(tick + 1, _ => panic("nothing was due"))
      continue
    }

    frames = animation_in(events_until(edit watch, tick + 1))
    if not frames.is_empty() { scenes_at = tick }
    if is_up { continue }
    if not frames.is_empty() {
      expect is_due and frames.map(frame => frame.purpose) == [:animation(:every_minute)]
      exits += 1
    } else if is_due {
      // It may wait only if half of what's spare wouldn't pay for a full redraw in each minute.
      spare = watch.account().left()
        - timekeeping_after(design, costs, tick)
        - chimes_from(design, costs, tick + 1)
      expect spare < 2 * (1440 - tick / 960 % 1440) * full_frame(design, costs)
    }
  }

  exits
}

test "paused figures get a frame just when a scene has ended, if it can be paid for" (seed: u32) {
  set_time_limit(120s)
  _ = expect_only_exits(seed)
}

test "many paused outings have a scene to take off" {
  set_time_limit(120s)
  expect List.filled_by(400, seed => expect_only_exits(seed)).sum() > 30
}
