// Checks that the figures move whatever the lengths of their loops, and at their proper moments.
import random { Rng }
import ./chime { Chime, Note }
import ./clock { Tick, time }
import ./cue { Cue }
import ./outputs { animated_at, frames_of, is_animation }
import ./pace { Rate }
import ./plain_face { Design, Script, face_of, full_redraw, is_called, pose_at, random_design }
import ./readme_face { ample, bird, design_with, film, millijoule, power_of }
import ./rehearsal { Plan, Raise, Rehearsal, rehearse }
import ./scene { Pose }
import ./schedule { frame_tick }
import ./sprite { Sprite }
import ./watch { Power }

// The ticks at which a frame puts the scene in a new pose, in a run that begins at `from`.
fn changes(script: Script, from: Int, frames: [Int]) -> List<Int> {
  var pose = pose_at(script, from), ticks = List<Int>()
  for at in frames {
    if replace(edit pose, pose_at(script, at)) != pose { ticks.push(at) }
  }

  ticks
}

fn hours_with_motion(script: Script, day: Rehearsal) -> Int {
  Set.of(changes(script, 0, animated_at(day)).map(at => at / time(1, 0))).size
}

fn expect_one_frame_a_period(frames: [Int], rate: Rate) {
  for i in 1..frames.size { expect frames[i - 1] / rate.period < frames[i] / rate.period }
}

test "a loop of one second moves in every hour, on a small allowance" {
  power = power_of(each(1000, 900) * millijoule)
  day = rehearse(face_of(design_with([bird([8, 8])])), power, Plan {})
  expect hours_with_motion(bird([8, 8]), day) == 24
  expect day.accounts[0].left() >= 0
}

test "round loops move at every rate, and each frame shows the pose of its own tick" {
  rate = each(Rate.all)
  for ticks in [1, 4, 8, 16, 32].filter(ticks => 2 * ticks <= 30 * rate.period) {
    design = design_with([bird([ticks, ticks])])
    plan = Plan { until: 600 * rate.period }
    done = rehearse(face_of(design), Power { ..ample, unwatched: rate }, plan)
    for (frame, picture) in film(done) {
      if is_animation(frame) {
        expect picture == full_redraw(design, frame.at, false, frame.at)
      }
    }

    frames = animated_at(done)
    expect_one_frame_a_period(frames, rate)
    for first in 0..=540 {
      within = frames.filter(at => first <= at / rate.period < first + 60)
      expect [0, 1].all(pose => within.any(at => at / ticks % 2 == pose))
    }
  }
}

test "birds with short and long loops all move at a frame a minute" {
  birds = [bird([1, 1], y: 0), bird([8, 8], y: 5), bird([480, 480], y: 10)].list()
  day = rehearse(face_of(design_with(birds)), Power { ..ample, unwatched: :every_minute }, Plan {})
  expect birds.map(script => hours_with_motion(script, day)) == [24, 24, 24]
}

test "the cuckoo comes out with its call, even at a slow rate" {
  cue = Cue { first: 15 * 60, last: 15 * 60 }
  design = Design {
    ..design_with([bird([8, 8]), Script { ..bird([24], y: 10), showtime: :cued(cue) }]),
    chimes: [Chime { notes: [Note { hertz: 659, ticks: 24 }], cue }],
  }

  call = time(15, 0)
  plan = Plan { from: time(14, 0), until: call + 1, previews: [call - 1, call] }
  done = rehearse(face_of(design), Power { ..ample, unwatched: :every_15s }, plan)
  expect done.previews.map(preview => preview.picture.is_black(20, 10)) == [false, true]
  expect done.sounds[0].at == call
}

test "a scene that starts again unchanged leaves the period's frame to the others" {
  still = Script { ..bird([960], y: 10), showtime: :cued(Cue { interval: 1 }) }
  face = face_of(design_with([bird([8, 8]), still]))
  day = rehearse(face, Power { ..ample, unwatched: :every_minute }, Plan {})
  expect hours_with_motion(bird([8, 8]), day) == 24
  expect_one_frame_a_period(animated_at(day), :every_minute)
}

// A dot that steps along row y, clear of the hands. Its loop lasts up to 30 periods, and is often a
// round length. Its longest pose is often as long as it may be, which is two thirds of the loop.
fn random_dot(edit rng: Rng, y: Int, period: Int) -> Script {
  length = match rng.below(3) {
    0 => rng.between(2, 30 * period)
    1 => max(2, period * rng.between(1, 30))
    else => max(2, period * rng.between(1, 3) / rng.between(1, 8))
  }

  longest = length * 2 / 3
  var poses = List<Pose>(), left = length
  while left > 0 {
    ticks =
      min(left, if rng.chance(0.5) { longest } else { rng.between(length.ceil_div(4), longest) })
    poses.push(Pose { sprite: 0, x: i32(20 + poses.size), y: i32(y), ticks })
    left -= ticks
  }

  rng.shuffle(edit poses)
  Script { sprites: [Sprite.parse("#")], poses, showtime: :all_day }
}

// Rehearses a face with a dot in each row, none of which may stand still for 60 periods.
fn rehearse_moving_dots(
  seed: Int,
  period: Int,
  power: Power,
  plan: Plan,
  has_second: Bool = false,
) -> Rehearsal {
  var rng = random.new(seed)
  dots = List.filled_by(16, y => random_dot(edit rng, y, period))
  done = rehearse(face_of(design_with(dots, has_second)), power, plan)
  stills = film(done)
  for y in 0..16 {
    var pixels: u64 = 0, since = plan.from
    for (frame, picture) in stills {
      if replace(edit pixels, picture.row(y)[0] >> 20) == pixels { continue }
      expect frame.at - since < 60 * period
      since = frame.at
    }

    expect plan.until - since < 60 * period
  }

  done
}

test "at a steady rate every scene moves, with at most a frame in each period" (
  seed: u16,
  from: u32,
  rate: Rate,
) {
  plan = Plan { from, until: from + 300 * rate.period }
  done = rehearse_moving_dots(seed, rate.period, Power { ..ample, unwatched: rate }, plan)
  expect_one_frame_a_period(animated_at(done), rate)
}

type Rhythm = Int where 1 <= it <= 8

test "every scene moves while the wrist keeps changing the rate" (
  seed: u16,
  from: u32,
  watched: Rate,
  unwatched: Rate,
  up: Rhythm,
  down: Rhythm,
) {
  period = max(watched.period, unwatched.period)
  beat = period.ceil_div(4)
  raises =
    List.filled_by(300, i => Raise { at: from + i * (up + down) * beat, ticks: u32(up * beat) })
  plan = Plan { from, until: from + 70 * period, raises }
  _ = rehearse_moving_dots(seed, period, Power { ..ample, watched, unwatched }, plan)
}

test "every scene moves all day while the energy keeps changing the rate" {
  allowance = each(920, 1000, 1200, 2000)
  day = rehearse_moving_dots(allowance, 960, power_of(allowance * millijoule), Plan {})
  expect Rate.all.count(rate => frames_of(day).any(frame => frame.purpose == :animation(rate))) > 2
}

test "the second hand's frames count toward the rate, and the scenes move in those it leaves" (
  seed: u16,
  minute: u16,
) {
  from = Int(minute) * 960
  for rate in [Rate.fps_16, :fps_8, :fps_4, :fps_2] {
    plan = Plan { from, until: from + 200 * rate.period, raises: [Raise { at: from, ticks: 1600 }] }
    done = rehearse_moving_dots(
      seed,
      rate.period,
      Power { ..ample, watched: rate },
      plan,
      has_second: true,
    )
    expect_one_frame_a_period(animated_at(done), rate)
  }
}

test "a scene that comes on, goes off or starts again with a minute has that period's frame" (
  seed: u16,
  rate: Rate,
) {
  design = random_design(seed, 28, 16)
  from = time(23, 55) + seed % 960
  previews = List.filled_by(10, minute => Tick(time(23, 56) + minute * 960))
  plan = Plan { from, until: from + 11 * 960, previews }
  done = rehearse(face_of(design), Power { ..ample, unwatched: rate }, plan)
  expect_one_frame_a_period(animated_at(done), rate)
  for preview in done.previews {
    if design.scripts.any(script => is_called(script, preview.at)) {
      expect preview.picture == full_redraw(design, preview.at, false, preview.at)
    }
  }
}

test "a glance just after an entrance gets all of its own rate's frames" {
  call = time(15, 0)
  cuckoo = Script { ..bird([24], y: 10), showtime: :cued(Cue { first: 15 * 60, last: 15 * 60 }) }
  design = design_with([bird([5, 4]), cuckoo])
  (first, end) = (call + 16, call + 96)
  plan = Plan {
    from: time(14, 0),
    until: end,
    raises: [Raise { at: first, ticks: 80 }],
    previews: List.filled_by(80, tick => Tick(first + tick)),
  }

  // The entrance takes the place of a frame that would have come after the glance.
  expect frame_tick(:every_minute, call) >= end

  done = rehearse(face_of(design), Power { ..ample, unwatched: :every_minute }, plan)
  expect animated_at(done).has(call)
  expect animated_at(done).count(at => at >= first) == 20
  for preview in done.previews {
    expect preview.picture == full_redraw(design, preview.at, false, preview.at)
  }
}
