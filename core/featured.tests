// Checks shows on README's face, with a featured cuckoo as its second scene.
import ./bird_face { ample, bird, design_with }
import ./chime { Chime, Note }
import ./clock { ticks_per_day }
import ./cue { Cue }
import ./energy { Costs }
import ./plain_face { Design, Script, face_of }
import ./scene { Pose }
import ./sprite { Sprite }

const each_hour = Cue { first: 8 * 60, last: 21 * 60, loops: :hour_count }

// Each pose is a y and a length, and they take turns with the bird's two sprites.
fn featured(cue: Cue, poses: [(Int, Int)]) -> Script {
  Script {
    ..bird([]),
    poses: List.filled_by(poses.size, i => Pose {
      sprite: i % 2,
      x: 20,
      y: i32(poses[i].0),
      ticks: poses[i].1,
    }),
    showtime: :featured(cue),
  }
}

fn readme_design() -> Design {
  notes = [(659, 3), (523, 5), (0, 8)].map(((hertz, ticks)) => Note { hertz: u16(hertz), ticks })
  Design { ..design_with([bird([5, 4])]), chimes: [Chime { notes, cue: each_hour }] }
}

fn with_cuckoo() -> Design {
  var design = readme_design()
  design.scripts.push(featured(each_hour, [(10, 6), (12, 10)]))
  design
}

test "the sure allowance is the least one, with a day's chimes and a day's shows" {
  expect face_of(design_with([])).sure_allowance(ample.costs) == 858_931_200
  expect face_of(readme_design()).sure_allowance(ample.costs) == 858_931_200 + 228_000_000
  expect face_of(with_cuckoo()).sure_allowance(ample.costs) == 1_089_315_120
}

const twice_at_noon = Cue { first: 720, last: 720, loops: :times(2) }

fn price_of_two_loops(poses: [(Int, Int)]) -> i128 {
  face_of(design_with([featured(twice_at_noon, poses)])).sure_allowance(ample.costs) - 858_931_200
}

test "a show's price counts only changes of pose, and only rows that are on the screen" {
  expect price_of_two_loops([(10, 1000)]) == 2 * 8000 + 6 * 780
  expect price_of_two_loops([(10, 1), (10, 1)]) == 5 * 8000 + 15 * 780
  expect price_of_two_loops([(-2, 1), (14, 1)]) == 5 * 8000 + (1 + 3 * 3 + 2) * 780
  expect price_of_two_loops([(-3, 1), (0, 1), (16, 1)]) == 4 * 8000 + 12 * 780
  expect price_of_two_loops([(-3, 1), (16, 1)]) == 0
}

const dearest = Costs {
  sleep_per_tick: 0,
  frame: 0xffff_ffff,
  draw_row: 0xffff_ffff,
  send_row: 0xffff_ffff,
  sound_per_tick: 0,
}

// Its show redraws all 2,000 rows at every tick of the day.
fn extravagant() -> Design {
  column = Sprite.drawn(28, 2000, (_, _) => :black)
  script = featured(Cue { last: 0, loops: :times(55_295) }, [(0, 1); 25])
  Design { ..design_with([Script { ..script, sprites: [column, column] }]), backdrop: column }
}

test "a sure allowance is exact even if it's too much for an Int" {
  frames: i128 = 1440 + 55_295 * 25 + 1
  expect face_of(extravagant()).sure_allowance(dearest) == frames * 4001 * 0xffff_ffff
}
