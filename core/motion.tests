// Checks that the figures move whatever the lengths of their loops, and at their proper moments.
import ./bird_face { ample, animated_at, bird, design_with, film, millijoule }
import ./chime { Chime, Note }
import ./clock { time }
import ./cue { Cue }
import ./pace { Rate }
import ./plain_face { Design, Script, face_of, full_redraw, pose_at }
import ./rehearsal { Plan, Rehearsal, rehearse }
import ./watch { Power }

// The ticks at which a frame puts the scene in a new pose, in a run that begins at `from`.
fn changes(script: Script, from: Int, frames: [Int]) -> List<Int> {
  var pose = pose_at(script, from), ticks = List<Int>()
  for at in frames {
    if replace(edit pose, pose_at(script, at)) != pose { ticks.push(at) }
  }

  ticks
}

fn hours_with_motion(script: Script, day: Rehearsal) -> Int {
  Set.of(changes(script, 0, animated_at(day)).map(at => at / time(1, 0))).size
}

fn expect_one_frame_a_period(frames: [Int], rate: Rate) {
  for i in 1..frames.size { expect frames[i - 1] / rate.period < frames[i] / rate.period }
}

test "a loop of one second moves in every hour, on a small allowance" {
  power = Power { ..ample, allowance: each(1000, 900) * millijoule }
  day = rehearse(face_of(design_with([bird([8, 8])])), power, Plan {})
  expect hours_with_motion(bird([8, 8]), day) == 24
  expect day.accounts[0].left() >= 0
}

test "round loops move at every rate, and each frame shows the pose of its own tick" {
  rate = each(Rate.all)
  for ticks in [1, 4, 8, 16, 32].filter(ticks => 2 * ticks <= 30 * rate.period) {
    design = design_with([bird([ticks, ticks])])
    plan = Plan { until: 600 * rate.period }
    done = rehearse(face_of(design), Power { ..ample, unwatched: rate }, plan)
    for (frame, picture) in film(done) {
      if frame.purpose is :animation(_) {
        expect picture == full_redraw(design, frame.at, false, frame.at)
      }
    }

    frames = animated_at(done)
    expect_one_frame_a_period(frames, rate)
    for first in 0..=540 {
      within = frames.filter(at => first <= at / rate.period < first + 60)
      expect [0, 1].all(pose => within.any(at => at / ticks % 2 == pose))
    }
  }
}

test "birds with short and long loops all move at a frame a minute" {
  birds = [bird([1, 1], y: 0), bird([8, 8], y: 5), bird([480, 480], y: 10)].list()
  day = rehearse(face_of(design_with(birds)), Power { ..ample, unwatched: :every_minute }, Plan {})
  expect birds.map(script => hours_with_motion(script, day)) == [24, 24, 24]
}

test "the cuckoo comes out with its call, even at a slow rate" {
  cue = Cue { first: 15 * 60, last: 15 * 60 }
  design = Design {
    ..design_with([bird([8, 8]), Script { ..bird([24], y: 10), showtime: :cued(cue) }]),
    chimes: [Chime { notes: [Note { hertz: 659, ticks: 24 }], cue }],
  }

  call = time(15, 0)
  plan = Plan { from: time(14, 0), until: call + 1, previews: [call - 1, call] }
  done = rehearse(face_of(design), Power { ..ample, unwatched: :every_15s }, plan)
  expect done.previews.map(preview => preview.picture.is_black(20, 10)) == [false, true]
  expect done.sounds[0].at == call
}
