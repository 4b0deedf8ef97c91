// Checks that the figures and the second hand stop only for want of energy, whatever earlier frames
// have cost.
import random { Rng }
import ./clock { ticks_per_day, time }
import ./cue { Cue }
import ./energy { Costs, frame_cost, least_allowance }
import ./hands { Hand }
import ./outing { timekeeping_from }
import ./outputs { animated_at, animation_in, events_until, frames_in, frames_of }
import ./pace { Rate }
import ./plain_face { Design, Script, face_of, pose_at }
import ./readme_face { ample, bird, design_with, millijoule, power_of }
import ./rehearsal { Plan, Raise, rehearse }
import ./scene { Pose, Showtime }
import ./sprite { Sprite }
import ./watch { Frame, Power, Watch }

// On a screen this tall, a full redraw costs sixteen times what a frame of one row does.
const height = 168

fn tall_design(take scripts: List<Script>) -> Design {
  Design { ..design_with(scripts), backdrop: Sprite.drawn(64, height, (_, _) => :white) }
}

fn power_with(spare: Int) -> Power { power_of(least_allowance(ample.costs, height) + spare) }

// A post that sways, so that all of its rows are sent in most frames.
fn giant(rows: Int, showtime: Showtime) -> Script {
  Script {
    sprites: [Sprite.drawn(1, rows, (_, _) => :black)],
    poses: List.filled_by(7, i => Pose { sprite: 0, x: i32(12 + i), y: 16, ticks: 3 }),
    showtime,
  }
}

test "a small figure moves in every hour, though a large one performed until midnight" {
  design = tall_design([bird([5, 4]), giant(150, :during(23 * 60, 24 * 60 - 1))])
  power = power_with(each(40, 100, 200) * millijoule)
  frames = animated_at(rehearse(face_of(design), power, Plan { until: time(0, 0, day: 2) }))
  for hour in 0..48 { expect frames.count(at => at / time(1, 0) == hour) >= 10 }
}

// It comes on for a while, or on a cue, and some time after the given minute.
fn random_giant(edit rng: Rng, minute: Int) -> Script {
  first = (minute + rng.below(240)) % 1440
  last = (first + rng.below(120)) % 1440
  cue = Cue { first, last, interval: rng.between(1, 120), loops: :times(u16(rng.below(200))) }
  giant(rng.between(20, 150), if rng.chance(0.5) { :during(first, last) } else { :cued(cue) })
}

// A figure that's cheap though it may be tall, since only its top row ever changes.
fn dot_on_a_stalk(rows: Int) -> Script {
  sprites = List.filled_by(37, step => Sprite.drawn(37, rows, (x, y) => {
    if x == (if y == 0 { step } else { 0 }) { :black } else { :clear }
  }))

  poses = List.filled_by(37, sprite => Pose { sprite, x: 20, y: 0, ticks: 1 })
  Script { sprites, poses, showtime: :all_day }
}

// The dear frames are those of giants and of a long second hand. The energy for them comes and goes
// with glances and with midnight.
test "a figure never stands still for an hour in which its frames can be paid for" (seed: u32) {
  set_time_limit(120s)
  var rng = random.new(seed)
  first = if rng.chance(0.5) { 1440 - rng.below(240) } else { rng.below(1440) }
  rows = if rng.chance(0.5) { 1 } else { rng.between(2, 100) }
  figure = dot_on_a_stalk(rows)
  giants = List.filled_by(rng.below(3), _ => random_giant(edit rng, first))
  var design = tall_design(giants + [figure])
  if rng.chance(0.5) { design.hands.second = Hand { length: 150, tail: 150 } }
  power = Power {
    ..power_with(rng.below(200 * millijoule)),
    watched: Rate.all[rng.between(3, 8)],
    unwatched: Rate.all[rng.between(6, 8)],
  }

  var watch = Watch(face_of(design), power, first * 960)
  var pose = pose_at(figure, watch.now), minutes_still = 0
  for minute in first..first + 480 {
    spare = watch.account().left() - timekeeping_from(design, power.costs, minute * 960)

    // Half of what's spare would pay for the figure in each minute, and it has the stage to itself.
    is_affordable = minute % 1440 > 0
      and spare / 2 >= (1440 - minute % 1440) * frame_cost(power.costs, rows, 1)
      and giants.all(script => pose_at(script, minute * 960) is none)
    minutes_still = if is_affordable { minutes_still + 1 } else { 0 }

    if rng.chance(0.02) { watch.raise_wrist(u32(rng.below(400))) }
    for frame in animation_in(events_until(edit watch, (minute + 1) * 960)) {
      if replace(edit pose, pose_at(figure, frame.at)) != pose { minutes_still = 0 }
    }

    expect minutes_still < 60
  }
}

test "a figure that's too dear for a frame a minute still moves, within the same budget" {
  // The hands fill the screen, so no minute adds to what's spare.
  var design = tall_design([giant(150, :all_day)])
  design.hands.minute = Hand { length: 200, width: 400, tail: 200 }
  costs = Costs { ..ample.costs, draw_row: 780, send_row: 0 }
  spare = each(10, 40, 100) * millijoule
  power = Power { allowance: least_allowance(costs, height) + spare, costs }
  day = rehearse(face_of(design), power, Plan { until: time(18, 0) })

  // Spending at a pace that would take half of what's spare by midnight leaves half of it at 18:00.
  // The first few frames come before their cost is known, and each wait is rounded up to a minute.
  expect spare * 40 / 100 < day.accounts[0].animation < spare * 55 / 100
}

// The ticks of the frames that took the second hand off.
fn hidden_at(frames: [Frame]) -> List<Int> {
  frames.filter(frame => frame.purpose is :hide_second_hand).map(frame => Int(frame.at))
}

test "the second hand comes back after a large scene has left an empty stage" {
  var design = tall_design([giant(150, :during(0, 119))])
  design.hands.second = Hand { length: 7 }
  raises = List.filled_by(20, i => Raise { at: time(3 + i, 30, 30), ticks: 80 })
  day = rehearse(face_of(design), power_with(200 * millijoule), Plan { raises })
  expect hidden_at(frames_of(day)) == raises.map(raise => raise.at + 80)
}

// What the giants leave behind is an empty stage, a figure that's still, or one that moves.
test "a glance that can pay for the second hand shows it, an hour after any giant" (seed: u32) {
  set_time_limit(120s)
  var rng = random.new(seed)
  first = rng.below(900)
  giants = List.filled_by(rng.between(1, 2), _ => random_giant(edit rng, first))
  poses = rng.below(3)
  var design = tall_design(giants + List.filled(min(poses, 1), bird([5, 4][..poses])))
  design.hands.second = Hand { length: 7 }
  power = Power {
    ..power_with(rng.below(200 * millijoule)),
    unwatched: Rate.all[rng.between(6, 8)],
  }

  var watch = Watch(face_of(design), power, first * 960), minutes_alone = 0
  spare_at_first = watch.account().left() - timekeeping_from(design, power.costs, first * 960)
  for minute in first..first + 480 {
    is_alone = giants.all(script => pose_at(script, minute * 960) is none)
    minutes_alone = if is_alone { minutes_alone + 1 } else { 0 }

    // Boosted, it would pay for twice the rows of the hands and the bird in each second.
    spare = watch.account().left() - timekeeping_from(design, power.costs, minute * 960)
    is_affordable = spare >= spare_at_first / 2
      and 16 * spare >= (1440 - minute) * 60 * frame_cost(power.costs, 36, 36)

    is_up = rng.chance(0.02)
    if is_up { watch.raise_wrist(80) }
    frames = frames_in(events_until(edit watch, (minute + 1) * 960))
    if is_up and is_affordable and minutes_alone > 60 {
      expect hidden_at(frames) == [minute * 960 + 80]
    }
  }
}

// Until 18:00 the second hand has the screen to itself, so no figure's frames keep the rate down.
test "a second hand on a wrist that's stuck up leaves the evening's figure its energy" {
  set_time_limit(120s)
  evening = Script { ..dot_on_a_stalk(1), showtime: :during(18 * 60, 24 * 60 - 1) }
  var design = tall_design([evening] + List.filled(each(0, 1), bird([5, 4], y: -50)))
  design.hands.second = each(Hand { length: 7 }, Hand { length: 150, tail: 150 })

  // The hands fill the screen, so no minute adds to what's spare.
  design.hands.minute = Hand { length: 200, width: 400, tail: 200 }
  costs = Costs { ..ample.costs, draw_row: 780, send_row: 0 }
  spare = each(10, 20, 40, 100) * millijoule
  power = Power { allowance: least_allowance(costs, height) + spare, costs }
  var watch = Watch(face_of(design), power)
  watch.raise_wrist(ticks_per_day)
  frames =
    frames_in(events_until(edit watch, ticks_per_day)).filter(frame => frame.purpose != :hands)

  // The boost leaves the evening an eighth of what was spare, and it gets at least half of that.
  expect frames.filter(frame => frame.at >= time(18, 0)).sum(frame => frame.energy) > spare / 16
  for hour in 18..24 {
    expect frames.count(frame => frame.at / time(1, 0) == hour) >= 5
  }
}
