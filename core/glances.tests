// Checks that a glance ends on the first tick with the wrist down, and no sooner.
import ./clock { Tick, time }
import ./outputs { animated_at, frames_of, is_animation }
import ./pace { Rate }
import ./plain_face { face_of, full_redraw }
import ./readme_face { ample, bird, bird_alone, design_with, film, millijoule, usual }
import ./rehearsal { Plan, Raise, rehearse }
import ./watch { Frame, Power, Watch }

const start = time(15, 0)

// The second hand has to be right from the first tick to the last, and absent at all others. That
// goes for each frame too, since a tick may have several.
fn expect_second_hand(unwatched: Rate?, raises: [(Int, Int)], first: Int, last: Int) {
  design = design_with([bird([40, 40])], has_second: true)
  plan = Plan {
    from: start,
    until: start + 1000,
    raises: raises.map(((at, ticks)) => Raise { at: start + at, ticks: u32(ticks) }),
    previews: List.filled_by(1000, tick => Tick(start + tick)),
  }

  done = rehearse(face_of(design), Power { ..usual, unwatched }, plan)
  moves = animated_at(done)
  for preview in done.previews {
    at = preview.at
    scenes_at = moves.last_where(move => move <= at) else start
    expect preview.picture == full_redraw(design, at, first <= at - start <= last, scenes_at)
  }

  var scenes_at = start
  for (frame, picture) in film(done) {
    if is_animation(frame) { scenes_at = frame.at }
    expect picture == full_redraw(design, frame.at, first <= frame.at - start <= last, scenes_at)
  }
}

test "the second hand goes as the wrist falls" {
  expect_second_hand(each(some(Rate.fps_2), none), [(481, 80)], 481, 560)
}

test "the second hand stays through raises that touch" {
  expect_second_hand(each(some(Rate.fps_2), none), [(481, 80), (561, 16)], 481, 576)
}

test "a new minute doesn't draw the second hand if the wrist falls on that tick" {
  expect_second_hand(each(some(Rate.fps_2), none), [(900, 60)], 900, 959)
}

test "a faster wrist-down rate applies as the wrist falls" {
  power = Power { ..ample, watched: :every_minute, unwatched: :fps_16 }
  plan = Plan { from: start, until: start + 46, raises: [Raise { at: start + 16, ticks: 16 }] }
  done = rehearse(face_of(bird_alone()), power, plan)
  expect animated_at(done).map(at => at - start) == [5, 9, 14, 36, 41, 45]
}

// With these ranges, raises often touch or overlap, and often end near the start of a minute.
type Offset = Int where 0 <= it <= 100
type Short = u32 where it <= 40

data Wearer {
  raises: List<(Offset, Short)>,
  watched: Rate,
  unwatched: Rate?,
  is_midnight: Bool,
  is_short_of_energy: Bool,
}

const run_ticks = 200

fn Wearer.plan(self) -> Plan {
  from = (if @is_midnight { time(0, 0, day: 1) } else { start }) - 40
  Plan {
    from,
    until: from + run_ticks,
    raises: @raises.map(((at, ticks)) => Raise { at: from + at, ticks }),
  }
}

fn Wearer.power(self) -> Power {
  allowance = if @is_short_of_energy { 900 * millijoule } else { ample.allowance }
  Power { ..ample, allowance, watched: @watched, unwatched: @unwatched }
}

fn is_up(plan: Plan, tick: Int) -> Bool {
  plan.raises.any(raise => raise.at <= tick < raise.at + raise.ticks)
}

test "the second hand and the rate follow the wrist at every tick" (wearer: Wearer) {
  design = design_with([bird([5, 4])], has_second: true)
  var plan = wearer.plan()
  plan.previews = List.filled_by(run_ticks, tick => Tick(plan.from + tick))
  done = rehearse(face_of(design), wearer.power(), plan)
  moves = animated_at(done)
  for preview in done.previews {
    at = preview.at
    limit = if is_up(plan, at) { some(wearer.watched) } else { wearer.unwatched }
    keeps_up = limit == :fps_16 and not wearer.is_short_of_energy
    scenes_at = if keeps_up { Int(at) } else { moves.last_where(move => move <= at) else plan.from }
    has_second = is_up(plan, at) and wearer.watched.period <= 16
    expect preview.picture == full_redraw(design, at, has_second, scenes_at)
      or (wearer.is_short_of_energy
        and preview.picture == full_redraw(design, at, false, scenes_at))
  }
}

// Runs a tick at a time, and reports each tick with the wrist up as a raise of its own.
fn frames_when_polling(take watch: Watch, plan: Plan) -> List<Frame> {
  var frames = List<Frame>()
  for tick in plan.from..plan.until {
    if is_up(plan, tick) { watch.raise_wrist(1) }
    watch.run_until(tick + 1, output => if output is :frame(frame) { frames.push(frame) })
  }

  frames
}

// Runs only when the watch asks to be woken or the wrist comes up, and reports each glance whole.
fn frames_when_sleeping(take watch: Watch, plan: Plan) -> List<Frame> {
  var frames = List<Frame>()
  for tick in plan.from..plan.until {
    if is_up(plan, tick) and not is_up(plan, tick - 1) {
      var ticks: u32 = 0
      while is_up(plan, tick + ticks) { ticks += 1 }
      watch.run_until(tick, _ => panic("nothing was due"))
      watch.raise_wrist(ticks)
    }

    if tick == watch.next_wake {
      watch.run_until(tick + 1, output => if output is :frame(frame) { frames.push(frame) })
    }
  }

  frames
}

test "the frames are the same however the glances and the run are split up" (wearer: Wearer) {
  face = face_of(design_with([bird([5, 4])], has_second: true))
  plan = wearer.plan()
  watch = Watch(face, wearer.power(), plan.from)
  frames = frames_when_sleeping(watch, plan)
  expect frames_when_polling(watch, plan) == frames
  expect frames_of(rehearse(face, wearer.power(), plan))
    == frames.filter(frame => frame.rows_sent > 0)
}
