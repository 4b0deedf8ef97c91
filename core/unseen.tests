// Checks that a pose beyond the left or right edge counts as one beyond the bottom does.
import random
import ./clock { ticks_per_day }
import ./outing { outing_with_shows }
import ./outputs { Event, animation_in, events_until, expect_same_events, frames_in }
import ./plain_face { Design, face_of }
import ./readme_face { readme_design, usual, with_cuckoo }
import ./scene { Pose }
import ./watch { Watch }

fn moved(take design: Design, scene: Int, x: Int) -> Design {
  for edit pose in design.scripts[scene].poses { pose.x = i32(x) }
  design
}

// All of a day's output, and the watch at its end.
fn day_of(design: Design) -> (List<Event>, Watch) {
  var watch = Watch(face_of(design), usual)
  events = events_until(edit watch, ticks_per_day)
  (events, watch)
}

test "a bird beyond either side costs nothing, but one column on the screen counts in full" {
  (x, spent) = each((28, 0), (-5, 0), (27, 617_181_120), (-4, 617_181_120))
  (events, watch) = day_of(moved(readme_design(), 0, x))
  expect watch.account().animation == spent
  expect animation_in(events).is_empty() == (spent == 0)
}

test "a bird that flies off to the right is just like one that drops below the screen" {
  var right = readme_design(), below = readme_design()
  for i in 0..10 {
    right.scripts[0].poses.push(Pose { sprite: i % 2, x: i32(28 + i), y: 2, ticks: 3 })
    below.scripts[0].poses.push(Pose { sprite: i % 2, x: 20, y: i32(16 + i), ticks: 3 })
  }

  expect_same_events(day_of(right).0, day_of(below).0)
}

test "a show beyond the side has no price and no frames" {
  (x, sure, spent) = each((28, 1_086_931_200, 0), (27, 1_089_315_120, 1_975_120))
  design = moved(with_cuckoo(), 1, x)
  expect face_of(design).sure_allowance(usual.costs) == sure

  (events, watch) = day_of(design)
  expect watch.account().shows == spent
  expect frames_in(events).any(frame => frame.purpose is :show) == (spent > 0)
  expect not events.any(event => event is :chime_cut(_) | :show_cut(_, _))
}

// Some poses are put just beyond a side, or with one column on the screen.
test "wherever an unseen pose is, all of the output is the same" (seed: u32) {
  set_time_limit(120s)
  var outing = outing_with_shows(seed, 6000), rng = random.new(seed)
  (width, height) = (outing.design.backdrop.width(), outing.design.backdrop.height())
  var below = copy outing
  for scene, edit script in outing.design.scripts {
    for i, edit pose in script.poses {
      sprite = script.sprites[pose.sprite]
      if rng.chance(0.5) {
        pose.x = i32([-sprite.width(), width - 1][rng.below(2)] + rng.below(2))
      }

      is_seen = max(Int(pose.x), 0) < min(pose.x + sprite.width(), width)
        and max(Int(pose.y), 0) < min(pose.y + sprite.height(), height)
      below.design.scripts[scene].poses[i] = if is_seen {
        pose
      } else {
        Pose { ..pose, x: 0, y: i32(height) }
      }
    }
  }

  expect_same_events(outing.events(), below.events())
  expect face_of(outing.design).sure_allowance(outing.power.costs)
    == face_of(below.design).sure_allowance(outing.power.costs)
}
