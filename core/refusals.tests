// Checks how refusals read, on README's face.
import ./clock { ticks_per_day }
import ./plain_face { Design }
import ./readme_face { power_of, rehearsed, usual, with_cuckoo, with_ping }
import ./rehearsal { Plan }
import ./watch { Power }

fn refusal(plan: Plan = Plan {}, design: Design = with_cuckoo(), power: Power = usual) -> Text? {
  _ = rehearsed(plan, design, power) catch problem { return "{problem}" }
  none
}

test "a refusal gives the least allowance that would keep time" {
  expect refusal(power: power_of(0)) == "keeping time needs a daily allowance of at least 858931200"
}

test "a refusal names the chime that overlaps, and its minute" {
  expect refusal(design: Design { ..with_cuckoo(), chimes: with_ping(9 * 60, 2).chimes })
    == "chime 1 is due at 9:00, while a chime is playing"
}

test "a refusal says that the pivot is off the screen" {
  var design = with_cuckoo()
  design.hands.x = 28
  expect refusal(design: design) == "the hands' pivot is outside the backdrop"
}

test "a refusal names the preview that's outside the rehearsal" {
  expect refusal(Plan { previews: [ticks_per_day] })
    == "the preview at tick 1382400 is outside the rehearsal"
}
