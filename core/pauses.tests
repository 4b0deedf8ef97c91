// Checks that the figures pause only for want of energy, whatever earlier frames have cost.
import ./bird_face { ample, animated_at, bird, design_with, millijoule }
import ./clock { time }
import ./energy { least_allowance }
import ./plain_face { Design, Script, face_of }
import ./rehearsal { Plan, rehearse }
import ./scene { Pose, Showtime }
import ./sprite { Sprite }
import ./watch { Power }

// On a screen this tall, a full redraw costs sixteen times what a frame of one row does.
const height = 168

fn tall_design(take scripts: List<Script>) -> Design {
  Design { ..design_with(scripts), backdrop: Sprite.drawn(64, height, (_, _) => :white) }
}

fn power_with(spare: Int) -> Power {
  Power { ..ample, allowance: least_allowance(ample.costs, height) + spare }
}

// A post that sways, so that all of its rows are sent in most frames.
fn giant(rows: Int, showtime: Showtime) -> Script {
  Script {
    sprites: [Sprite.drawn(1, rows, (_, _) => :black)],
    poses: List.filled_by(7, i => Pose { sprite: 0, x: i32(12 + i), y: 16, ticks: 3 }),
    showtime,
  }
}

test "a small figure moves in every hour, though a large one performed until midnight" {
  design = tall_design([bird([5, 4]), giant(150, :during(23 * 60, 24 * 60 - 1))])
  power = power_with(each(40, 100, 200) * millijoule)
  frames = animated_at(rehearse(face_of(design), power, Plan { until: time(0, 0, day: 2) }))
  for hour in 0..48 { expect frames.count(at => at / time(1, 0) == hour) >= 10 }
}
