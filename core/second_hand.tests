// Checks that the second hand doesn't blink, and that keeping it on starves nothing else.
import ./clock { Tick }
import ./hands { Hand }
import ./outputs { animated_at }
import ./plain_face { face_of, full_redraw }
import ./readme_face { ample, bird_alone, millijoule }
import ./rehearsal { Plan, Raise, rehearse }
import ./watch { Power }

// The ticks at which the second hand shows, in a day whose only glance starts at tick 480. It looks
// at each tick of the first minute and the start of each later one, and the time has to be right.
fn ticks_with_second_hand(allowance: Int, glance: u32) -> List<Int> {
  var design = bird_alone()
  design.hands.second = Hand { length: 6 }
  plan = Plan {
    raises: [Raise { at: 480, ticks: glance }],
    previews: List.filled_by(960, tick => Tick(tick))
      + List.filled_by(1439, i => Tick((i + 1) * 960)),
  }

  day = rehearse(face_of(design), Power { ..ample, allowance, unwatched: none }, plan)
  expect day.accounts[0].left() >= 0
  moves = animated_at(day)
  day.previews.filter_map(preview => {
    scenes_at = moves.last_where(move => move <= preview.at) else 0
    if preview.picture == full_redraw(design, preview.at, false, scenes_at) { return none }
    expect preview.picture == full_redraw(design, preview.at, true, scenes_at)
    some(Int(preview.at))
  })
}

test "on a small allowance, the second hand stays for ten seconds or until the wrist falls" {
  (glance, shown) = each((u32(80), 80), (u32(400), 160))
  expect ticks_with_second_hand(865 * millijoule, glance) == List.filled_by(shown, i => 480 + i)
}

test "the second hand goes sooner when two full redraws are no longer spare" {
  ticks = ticks_with_second_hand(858_991_200, 80)
  expect 0 < ticks.size < 80 and ticks == List.filled_by(ticks.size, i => 480 + i)
}
