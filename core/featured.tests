// Checks shows on README's face, with a featured cuckoo as its second scene.
import ./clock { Tick, ticks_per_day, time }
import ./cue { Cue }
import ./energy { Account, Costs }
import ./hands { Hand }
import ./outputs { animated_at, frames_of }
import ./plain_face { Design, Script, face_of, full_redraw }
import ./readme_face {
  all_shows_cut, ample, design_with, featured, film, is_whole, millijoule, power_of, readme_design,
  rehearsed, show_in, slept, usual, with_cuckoo, with_dear_ping,
}
import ./rehearsal { Plan, Raise, Rehearsal, ShowCut }
import ./sprite { Sprite }
import ./watch { Power }

test "the sure allowance is the least one, with a day's chimes and a day's shows" {
  expect face_of(design_with([])).sure_allowance(ample.costs) == 858_931_200
  expect face_of(readme_design()).sure_allowance(ample.costs) == 858_931_200 + 228_000_000
  expect face_of(with_cuckoo()).sure_allowance(ample.costs) == 1_089_315_120
}

const twice_at_noon = Cue { first: 720, last: 720, loops: :times(2) }

fn price_of_two_loops(poses: [(Int, Int)]) -> i128 {
  face_of(design_with([featured(twice_at_noon, poses)])).sure_allowance(ample.costs) - 858_931_200
}

test "a show's price counts only changes of pose, and only rows that are on the screen" {
  expect price_of_two_loops([(10, 1000)]) == 2 * 8000 + 6 * 780
  expect price_of_two_loops([(10, 1), (10, 1)]) == 5 * 8000 + 15 * 780
  expect price_of_two_loops([(-2, 1), (14, 1)]) == 5 * 8000 + (1 + 3 * 3 + 2) * 780
  expect price_of_two_loops([(-3, 1), (0, 1), (16, 1)]) == 4 * 8000 + 12 * 780
  expect price_of_two_loops([(-3, 1), (16, 1)]) == 0
}

const dearest = Costs {
  sleep_per_tick: 0,
  frame: 0xffff_ffff,
  draw_row: 0xffff_ffff,
  send_row: 0xffff_ffff,
  sound_per_tick: 0,
}

// Its show redraws all 2,000 rows at every tick of the day.
fn extravagant() -> Design {
  column = Sprite.drawn(28, 2000, (_, _) => :black)
  script = featured(Cue { last: 0, loops: :times(55_295) }, [(0, 1); 25])
  Design { ..design_with([Script { ..script, sprites: [column, column] }]), backdrop: column }
}

test "a sure allowance is exact even if it's too much for an Int" {
  frames: i128 = 1440 + 55_295 * 25 + 1
  expect face_of(extravagant()).sure_allowance(dearest) == frames * 4001 * 0xffff_ffff
}

fn ever_shows_cuckoo(done: Rehearsal) -> Bool {
  film(done).any(((_, picture)) => picture.is_black(20, 10) or picture.is_black(20, 13))
}

const three_calls: List<(Int, Int)> = [
  (0, 10_340),
  (6, 11_900),
  (16, 11_900),
  (22, 11_900),
  (32, 11_900),
  (38, 11_900),
  (48, 9640),
]

test "a show plays while the other figures are paused, and moves none of them" {
  power = Power { ..usual, unwatched: none }
  previews = List.filled_by(100, tick => Tick(time(15, 0) - 1 + tick))
  done = rehearsed(Plan { previews }, with_cuckoo(), power)
  expect show_in(done, 15) == three_calls
  expect done.accounts[0].shows == 2_374_120 and done.accounts[0].animation == 0
  for preview in done.previews {
    expect preview.picture == full_redraw(with_cuckoo(), preview.at, false, 0, star: 1)
    expect (preview.picture != full_redraw(readme_design(), preview.at, false, 0))
      == (0 <= preview.at - time(15, 0) < 48)
  }

  // Only the bird's first pose has this pixel.
  expect film(done).all(((_, picture)) => picture.is_black(20, 2))
}

test "a glance changes nothing in a show, and shows change no frame of animation" {
  set_time_limit(120s)
  plan = Plan { raises: [Raise { at: time(15, 0), ticks: 80 }] }
  done = rehearsed(plan, with_cuckoo(), power_of(10_000 * millijoule))
  expect show_in(done, 15) == three_calls
  expect frames_of(done).filter(frame => frame.purpose is not :show)
    == frames_of(rehearsed(plan, readme_design(), power_of(10_000 * millijoule)))
}

test "on the sure allowance, a wrist that's up all day cuts nothing" {
  var design = with_cuckoo()
  design.hands.second = Hand { length: 6 }
  plan = Plan { raises: [Raise { at: 0, ticks: ticks_per_day }] }
  done = rehearsed(plan, design, power_of(1_089_315_120))
  expect done.chimes_cut.is_empty() and done.shows_cut.is_empty()
  for hour in 8..=21 { expect is_whole(done, hour) }
  expect done.sounds.size == 95 * 3 and done.accounts[0].chimes == 228_000_000
  expect done.accounts[0].animation > 0 and done.accounts[0].left() >= 0
}

test "a show is cut if it's a nanojoule short, or if its call is, and then it's never seen" {
  (allowance, has_call, has_show) =
    each((1_029_189_380, true, true), (1_029_189_379, true, false), (1_028_966_399, false, false))
  from = time(21, 0)
  raises = [Raise { at: from, ticks: each(0, 200) }].list()
  done = rehearsed(Plan { from, raises, account: slept }, with_cuckoo(), power_of(allowance))
  expect done.sounds.size == 27 * Int(has_call) and done.chimes_cut.is_empty() == has_call
  if has_show {
    expect is_whole(done, 21) and done.shows_cut.is_empty()
  } else {
    expect done.shows_cut == [ShowCut { at: from, scene: 1 }] and done.accounts[0].shows == 0
    expect not ever_shows_cuckoo(done)
  }
}

test "a show gives way to a later call, and the figures wait for a later show" {
  done =
    rehearsed(Plan { from: time(20, 0), account: slept }, with_cuckoo(), power_of(1_083_955_200))
  expect done.chimes_cut.is_empty() and done.sounds.size == 17 * 3
  expect done.shows_cut == [ShowCut { at: time(20, 0), scene: 1 }] and show_in(done, 20).is_empty()
  expect animated_at(done)[0] >= time(20, 10) and is_whole(done, 21)
}

test "a chime that no day can pay for cuts the shows and pauses the figures until it's due" {
  done = rehearsed(Plan {}, with_dear_ping())
  expect done.sounds == rehearsed(Plan {}).sounds and done.accounts[0].chimes == 228_000_000
  expect done.chimes_cut == [time(22, 0)]
  expect done.shows_cut == all_shows_cut and done.accounts[0].shows == 0
  expect time(22, 0) <= animated_at(done)[0] < time(22, 1)
}

test "a new watch carries on the shows' spending, but plays only those that it's in time for" {
  from = time(15, 0)
  first = rehearsed(Plan { from, until: from + 20 }, with_cuckoo())
  expect film(first)[0].1 == full_redraw(readme_design(), from, false, from)
  expect frames_of(first)[1].purpose is :show and show_in(first, 15) == three_calls[..3]
  account = first.accounts[0]
  expect account.shows == 34_140

  late = rehearsed(Plan { from: from + 20, until: time(16, 0), account }, with_cuckoo())
  expect late.shows_cut.is_empty() and not ever_shows_cuckoo(late)

  again = rehearsed(Plan { from, until: time(15, 1), account }, with_cuckoo())
  expect again.chimes_cut == [from] and again.shows_cut == [ShowCut { at: from, scene: 1 }]
  expect not ever_shows_cuckoo(again) and again.accounts[0].shows == 34_140

  // An account with only the spending leaves the buzzer free.
  spending = Account {
    day: 0,
    allowance: usual.allowance,
    chimes: account.chimes,
    shows: account.shows,
  }

  afresh = rehearsed(Plan { from, until: time(15, 1), account: spending }, with_cuckoo())
  expect show_in(afresh, 15) == three_calls and afresh.accounts[0].shows == 113_620
}

test "a show whose price is beyond any allowance is cut" {
  power = Power { allowance: 1 << 56, costs: dearest }
  done = rehearsed(Plan { until: 10 }, extravagant(), power)
  expect done.shows_cut == [ShowCut { at: 0, scene: 0 }]
}
