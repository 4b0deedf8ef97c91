// Checks that a glance ends on the first tick with the wrist down, and no sooner.
import ./bird_face { ample, animated_at, bird, design_with, film, millijoule }
import ./clock { Tick, time }
import ./pace { Rate }
import ./plain_face { face_of, full_redraw }
import ./rehearsal { Plan, Raise, rehearse }
import ./watch { Power }

const start = time(15, 0)

// The second hand has to be right from the first tick to the last, and absent at all others. That
// goes for each frame too, since a tick may have several.
fn expect_second_hand(unwatched: Rate?, raises: [(Int, Int)], first: Int, last: Int) {
  design = design_with([bird([40, 40])], has_second: true)
  plan = Plan {
    from: start,
    until: start + 1000,
    raises: raises.map(((at, ticks)) => Raise { at: start + at, ticks: u32(ticks) }),
    previews: List.filled_by(1000, tick => Tick(start + tick)),
  }

  done = rehearse(face_of(design), Power { ..ample, allowance: 3000 * millijoule, unwatched }, plan)
  moves = animated_at(done)
  pictures = done.previews.map(preview => (preview.at, preview.picture))
    + film(done).map(((frame, picture)) => (frame.at, picture))
  for (at, picture) in pictures {
    has_second = first <= at - start <= last
    scenes_at = moves.last_where(move => move <= at) else start
    expect picture == full_redraw(design, at, has_second, scenes_at)
  }
}

test "the second hand goes as the wrist falls" {
  expect_second_hand(each(some(Rate.fps_2), none), [(481, 80)], 481, 560)
}

test "the second hand stays through raises that touch" {
  expect_second_hand(each(some(Rate.fps_2), none), [(481, 80), (561, 16)], 481, 576)
}

test "a new minute doesn't draw the second hand if the wrist falls on that tick" {
  expect_second_hand(each(some(Rate.fps_2), none), [(900, 60)], 900, 959)
}

test "a faster wrist-down rate applies as the wrist falls" {
  power = Power { ..ample, watched: :every_minute, unwatched: :fps_16 }
  plan = Plan { from: start, until: start + 46, raises: [Raise { at: start + 16, ticks: 16 }] }
  done = rehearse(face_of(design_with([bird([5, 4])])), power, plan)
  expect animated_at(done).map(at => at - start) == [5, 9, 14, 36, 41, 45]
}
