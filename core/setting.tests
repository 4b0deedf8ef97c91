// Checks that a day stays within its allowance when the wearer changes the time or the face.
import ./bird_face { ample, bird, design_with, millijoule }
import ./clock { Tick, ticks_per_day, time }
import ./energy { Costs }
import ./face { Face }
import ./plain_face { face_of }
import ./watch { Power, Watch }

fn readme_face() -> Face { face_of(design_with([bird([5, 4])])) }

// What a wearer is told to do.
fn set_time(edit watch: Watch, face: Face, power: Power, tick: Tick) {
  watch = Watch(face, power, tick)
}

// Runs the watch, and returns what a meter on its battery would say that took.
fn metered_run(edit watch: Watch, until: Tick, costs: Costs) -> Int {
  var spent = (until - watch.now) * costs.sleep_per_tick
  watch.run_until(until, output => match output {
    :frame(frame) => spent += frame.energy
    :note(_, note) if note.hertz > 0 => spent += note.ticks * costs.sound_per_tick
    else => {}
  })

  spent
}

test "a day in which the time is set at 18:00 stays within its allowance" {
  power = Power { ..ample, allowance: 1000 * millijoule }
  var watch = Watch(readme_face(), power)
  before = metered_run(edit watch, time(18, 0), power.costs)
  set_time(edit watch, readme_face(), power, time(18, 0))
  expect before + metered_run(edit watch, ticks_per_day, power.costs) <= power.allowance
}
