// Checks that a scene which has ended leaves the screen, though the figures are paused.
import ./bird_face { ample, animated_at, bird, design_with, millijoule }
import ./clock { ticks_per_day, time }
import ./cue { Cue }
import ./outing { chimes_from, full_frame, random_outing }
import ./plain_face { Design, Script, face_of, full_redraw, shows_ended_scene }
import ./rehearsal { Plan, Raise, rehearse }
import ./watch { Frame, Power }

const paused = Power { ..ample, allowance: 3000 * millijoule, unwatched: none }

const night = Plan {
  from: time(21, 0),
  until: time(7, 0, day: 1),
  raises: [Raise { at: time(22, 0), ticks: 64 }],
  previews: [time(22, 1) - 1, time(22, 1)],
}

// The cuckoo is out for 15 seconds from 22:00.
fn bird_and_cuckoo() -> Design {
  cue = Cue { first: 22 * 60, last: 22 * 60, loops: :times(10) }
  design_with([bird([5, 4]), Script { ..bird([24], y: 10), showtime: :cued(cue) }])
}

test "a cuckoo that was out as the wrist fell is gone as the next minute begins" {
  done = rehearse(face_of(bird_and_cuckoo()), paused, night)
  expect done.previews.map(preview => preview.picture.is_black(20, 10)) == [true, false]

  // The bird is in its first pose, and then its second.
  expect done.previews.map(preview => preview.picture.is_black(20, 2)) == [true, false]
  expect done.previews[1].picture == full_redraw(bird_and_cuckoo(), time(22, 1), false, time(22, 1))

  frames = done.transfers.map(transfer => transfer.frame).filter(frame => frame.purpose != :hands)
  [last] = frames.filter(frame => frame.at >= time(22, 0, 4)) else panic("there's just one")
  expect last.at == time(22, 1) and last.purpose == :animation(:every_minute)
  expect done.accounts[0].animation == frames.sum(frame => frame.energy)
}

// Returns how many frames took a scene off.
fn expect_only_exits(seed: Int) -> Int {
  var outing = random_outing(seed, 20 * 960)
  outing.power.unwatched = none
  (design, costs) = (outing.design, outing.power.costs)
  var watch = outing.watch(), scenes_at = outing.from, exits = 0
  for tick in outing.from..outing.until {
    is_up = outing.is_up(tick)
    if is_up { watch.raise_wrist(1) }
    is_due = tick % 960 == 0 and shows_ended_scene(design, scenes_at, tick)
    var frames = List<Frame>()
    watch.run_until(tick + 1, output => {
      if output is :frame(frame) and frame.purpose is :animation(_) { frames.push(frame) }
    })

    if not frames.is_empty() { scenes_at = tick }
    if is_up { continue }
    if not frames.is_empty() {
      expect is_due and frames.map(frame => frame.purpose) == [:animation(:every_minute)]
      exits += 1
    } else if is_due {
      // It may wait only if half of what's spare wouldn't pay for a full redraw in each minute.
      ticks = ticks_per_day - 1 - tick % ticks_per_day
      spare = watch.account().left()
        - ticks * costs.sleep_per_tick
        - ticks / 960 * full_frame(design, costs)
        - chimes_from(design, costs, tick + 1)
      expect spare < 2 * (ticks / 960 + 1) * full_frame(design, costs)
    }
  }

  exits
}

test "paused figures get a frame just when a scene has ended, if it can be paid for" (seed: u32) {
  set_time_limit(120s)
  _ = expect_only_exits(seed)
}

test "many paused outings have a scene to take off" {
  set_time_limit(120s)
  expect List.filled_by(200, seed => expect_only_exits(seed)).sum() > 30
}
