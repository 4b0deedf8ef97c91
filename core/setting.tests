// Checks that a day stays within its allowance when the wearer changes the time or the face.
import random
import ./bird_face { ample, bird, design_with, millijoule }
import ./clock { Tick, ticks_per_day, time }
import ./energy { Costs }
import ./face { Face }
import ./outing { random_outing }
import ./plain_face { face_of }
import ./watch { AllowanceTooSmall, Power, Watch }

fn readme_face() -> Face { face_of(design_with([bird([5, 4])])) }

// What a wearer is told to do.
fn set_time(edit watch: Watch, face: Face, power: Power, tick: Tick) {
  watch = Watch(face, power, tick)
}

// Runs the watch, and returns what a meter on its battery would say that took.
fn metered_run(edit watch: Watch, until: Tick, costs: Costs) -> Int {
  var spent = (until - watch.now) * costs.sleep_per_tick
  watch.run_until(until, output => match output {
    :frame(frame) => spent += frame.energy
    :note(_, note) if note.hertz > 0 => spent += note.ticks * costs.sound_per_tick
    else => {}
  })

  spent
}

test "a day in which the time is set at 18:00 stays within its allowance" {
  power = Power { ..ample, allowance: 1000 * millijoule }
  var watch = Watch(readme_face(), power)
  before = metered_run(edit watch, time(18, 0), power.costs)
  set_time(edit watch, readme_face(), power, time(18, 0))
  expect before + metered_run(edit watch, ticks_per_day, power.costs) <= power.allowance
}

// The clock goes forward or back, even to an earlier day, but never passes a midnight. Each change
// may bring another face, with its own chimes and costs. If it's refused, the old watch carries on.
test "however often the time and the face change, a day's spending is all in one account" (
  seed: u32,
) {
  set_time_limit(120s)
  var rng = random.new(seed), worn = random_outing(seed, 6000)
  var watch = Watch(face_of(worn.design), worn.power, time(0, 0, day: 20)), day = 20, spent = 0
  for _ in 0..rng.between(1, 20) {
    next = if rng.chance(0.5) { worn } else { random_outing(rng.below(1 << 32), 6000) }
    next_day = day - Int(rng.chance(0.2))
    start = next_day * ticks_per_day + rng.below(ticks_per_day)
    {
      set_time(edit watch, face_of(next.design), next.power, start)
      (worn, day) = (next, next_day)
    } catch AllowanceTooSmall(_) {}

    watch.raise_wrist(u32(rng.below(400)))
    until = min(watch.now + rng.below(1 << rng.below(20)), (day + 1) * ticks_per_day)
    spent += metered_run(edit watch, until, worn.power.costs)
    expect spent <= worn.power.allowance
  }

  expect watch.account().spent() == spent
}
