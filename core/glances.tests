// Checks that a glance ends on the first tick with the wrist down, and no sooner.
import ./clock { Tick, time }
import ./outing { Outing }
import ./outputs { animated_at, expect_same_events, frames_in, frames_of, is_animation }
import ./pace { Rate }
import ./plain_face { face_of, full_redraw }
import ./readme_face { ample, bird, bird_alone, design_with, film, millijoule, usual }
import ./rehearsal { Plan, Raise, rehearse }
import ./watch { Power }

const start = time(15, 0)

// The second hand has to be right from the first tick to the last, and absent at all others. That
// goes for each frame too, since a tick may have several.
fn expect_second_hand(unwatched: Rate?, raises: [(Int, Int)], first: Int, last: Int) {
  design = design_with([bird([40, 40])], has_second: true)
  plan = Plan {
    from: start,
    until: start + 1000,
    raises: raises.map(((at, ticks)) => Raise { at: start + at, ticks: u32(ticks) }),
    previews: List.filled_by(1000, tick => Tick(start + tick)),
  }

  done = rehearse(face_of(design), Power { ..usual, unwatched }, plan)
  moves = animated_at(done)
  for preview in done.previews {
    at = preview.at
    scenes_at = moves.last_where(move => move <= at) else start
    expect preview.picture == full_redraw(design, at, first <= at - start <= last, scenes_at)
  }

  var scenes_at = start
  for (frame, picture) in film(done) {
    if is_animation(frame) { scenes_at = frame.at }
    expect picture == full_redraw(design, frame.at, first <= frame.at - start <= last, scenes_at)
  }
}

test "the second hand goes as the wrist falls" {
  expect_second_hand(each(some(Rate.fps_2), none), [(481, 80)], 481, 560)
}

test "the second hand stays through raises that touch" {
  expect_second_hand(each(some(Rate.fps_2), none), [(481, 80), (561, 16)], 481, 576)
}

test "a new minute doesn't draw the second hand if the wrist falls on that tick" {
  expect_second_hand(each(some(Rate.fps_2), none), [(900, 60)], 900, 959)
}

test "a faster wrist-down rate applies as the wrist falls" {
  power = Power { ..ample, watched: :every_minute, unwatched: :fps_16 }
  plan = Plan { from: start, until: start + 46, raises: [Raise { at: start + 16, ticks: 16 }] }
  done = rehearse(face_of(bird_alone()), power, plan)
  expect animated_at(done).map(at => at - start) == [5, 9, 14, 36, 41, 45]
}

// With these ranges, raises often touch or overlap, and often end near the start of a minute.
type Offset = Int where 0 <= it <= 100
type Short = u32 where it <= 40

data Wearer {
  raises: List<(Offset, Short)>,
  watched: Rate,
  unwatched: Rate?,
  is_midnight: Bool,
  is_short_of_energy: Bool,
}

const run_ticks = 200

fn Wearer.plan(self) -> Plan {
  from = (if @is_midnight { time(0, 0, day: 1) } else { start }) - 40
  Plan {
    from,
    until: from + run_ticks,
    raises: @raises.map(((at, ticks)) => Raise { at: from + at, ticks }),
  }
}

fn Wearer.outing(self) -> Outing {
  plan = @plan()
  allowance = if @is_short_of_energy { 900 * millijoule } else { ample.allowance }
  Outing {
    design: design_with([bird([5, 4])], has_second: true),
    power: Power { ..ample, allowance, watched: @watched, unwatched: @unwatched },
    from: plan.from,
    until: plan.until,
    raises: plan.raises.sorted_by(raise => raise.at),
    account: none,
  }
}

test "the second hand and the rate follow the wrist at every tick" (wearer: Wearer) {
  outing = wearer.outing()
  design = outing.design
  var plan = wearer.plan()
  plan.previews = List.filled_by(run_ticks, tick => Tick(plan.from + tick))
  done = rehearse(face_of(design), outing.power, plan)
  moves = animated_at(done)
  for preview in done.previews {
    at = preview.at
    limit = if outing.is_up(at) { some(wearer.watched) } else { wearer.unwatched }
    keeps_up = limit == :fps_16 and not wearer.is_short_of_energy
    scenes_at = if keeps_up { Int(at) } else { moves.last_where(move => move <= at) else plan.from }
    has_second = outing.is_up(at) and wearer.watched.period <= 16
    expect preview.picture == full_redraw(design, at, has_second, scenes_at)
      or (wearer.is_short_of_energy
        and preview.picture == full_redraw(design, at, false, scenes_at))
  }
}

test "the frames are the same however the glances and the run are split up" (wearer: Wearer) {
  outing = wearer.outing()
  events = outing.when_sleeping()
  expect_same_events(outing.when_polling(), events)
  expect frames_of(rehearse(face_of(outing.design), outing.power, wearer.plan()))
    == frames_in(events).filter(frame => frame.rows_sent > 0)
}
