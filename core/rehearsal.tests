import ./clock { time }
import ./energy { Costs }
import ./plain_face { face_of, full_redraw, random_design }

const costs = Costs { sleep_per_tick: 1, frame: 10, draw_row: 1, send_row: 2, sound_per_tick: 5 }
const power = Power { allowance: 1 << 40, costs, unwatched: none }

type Near = Int where 0 <= it <= 3000
type Short = Int where 0 <= it <= 300

fn small_face(seed: Int) -> Face { face_of(random_design(seed, 70, 12)) }

test "previews are in order of time, and are what the transfers add up to" (seed: u8) {
  from = time(23, 59)
  raises = [Raise { at: from + 1000, ticks: 50 }, Raise { at: from - 10, ticks: 40 }].list()
  previews: List<Tick> = [from + 1049, from + 29]
  done = rehearse(small_face(seed), power, Plan { from, until: from + 1050, raises, previews })
  design = random_design(seed, 70, 12)
  expect done.previews == [from + 29, from + 1049].map(at => {
    Preview { at, picture: full_redraw(design, at, true, at) }
  })

  var screen = Bitmap.blank(70, 12)
  for transfer in done.transfers { transfer.apply_to(edit screen) }
  expect screen == done.previews[1].picture
  expect done.accounts.map(account => (Int(account.day), Int(account.sleep))) == [(0, 960), (1, 90)]
}

test "neither the order of the raises nor looking at previews changes a rehearsal" (
  seed: u8,
  glances: List<(Near, Short)>,
  looks: List<Short>,
) {
  raises = glances.map(((at, ticks)) => Raise { at, ticks: u32(ticks) })
  plan = Plan { from: 500, until: 2500, raises }
  other = Plan {
    ..plan,
    raises: raises.reversed(),
    previews: looks.map(look => Tick(500 + look * 6)),
  }

  done = rehearse(small_face(seed), power, plan)
  expect Rehearsal { ..rehearse(small_face(seed), power, other), previews: [] } == done

  lean = rehearse(small_face(seed), power, Plan { ..plan, keeps_transfers: false })
  expect lean == Rehearsal { ..done, transfers: [] }
}

test "a plan that makes no sense is refused, but an empty one isn't" {
  face = small_face(1)
  expect rehearse(face, power, Plan { from: 5, until: 4 }) fails PlanProblem.ends_before_start
  expect rehearse(face, power, Plan { until: 4, previews: [4] }) fails PlanProblem.preview_outside(
    4
  )
  expect rehearse(face, power, Plan { from: 5, previews: [4] }) fails PlanProblem.preview_outside(4)
  empty = rehearse(face, power, Plan { from: 5, until: 5 })
  expect empty.transfers.is_empty() and empty.accounts[0].spent() == 0
}

test "the clock's last tick is as good as its first" {
  until = 1 << 48
  raises = [Raise { at: until - 5, ticks: 0xffff_ffff }].list()
  plan = Plan { from: until - 2000, until, raises, previews: [until - 1] }
  for seed in 0..20 {
    expected = full_redraw(random_design(seed, 70, 12), until - 1, true, until - 1)
    expect rehearse(small_face(seed), power, plan).previews[0].picture == expected
  }
}
