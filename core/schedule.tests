// The pattern repeats each hour, so these tests try all of it.

test "each period has one frame, which every faster rate has too, and the next hour is the same" {
  rate = each(Rate.all)
  for start in 0..pattern_ticks by rate.period {
    frame = frame_tick(rate, start)
    expect start <= frame < start + rate.period
    expect frame_tick(rate, start + rate.period - 1) == frame
    expect frame_tick(rate, start + pattern_ticks) == frame + pattern_ticks
    expect Rate.all.all(other => other.period > rate.period or frame_tick(other, frame) == frame)
  }
}

// Whether a pose that takes two thirds of a loop of this length could be in all of these frames.
fn could_stand_still(frames: [Int], length: Int) -> Bool {
  longest = length * 2 / 3
  phases = frames.map(tick => tick % length).sorted()
  if phases[phases.size - 1] - phases[0] < longest { return true }

  // Scenes start on the minute, so a loop that divides a minute has no pose that spans phase 0.
  if ticks_per_minute % length == 0 { return false }
  for i in 1..phases.size {
    if phases[i - 1] + length - phases[i] < longest { return true }
  }

  false
}

// `drawn` is given a period's first tick, and returns the tick of its frame, if it has one.
fn expect_every_loop_to_move(rate: Rate, drawn: fn(Int) -> Int?) {
  // Any stretch as long as 60 periods has 59 whole ones, which include one of these runs of 48.
  for first in 0..pattern_ticks / rate.period by 12 {
    frames = List.filled_by(48, i => (first + i) * rate.period).filter_map(start => drawn(start))
    for length in 2..=30 * rate.period { expect not could_stand_still(frames, length) }
  }
}

test "every loop moves without the first frame of each minute, which an entrance may take" {
  set_time_limit(120s)
  rate = each(Rate.all.filter(rate => rate != :every_minute))
  expect_every_loop_to_move(rate, start => {
    if start % ticks_per_minute == 0 { none } else { frame_tick(rate, start) }
  })
}

test "at a frame a minute, every loop moves without each fifth frame" {
  set_time_limit(120s)
  taken = each(0..5)
  expect_every_loop_to_move(:every_minute, start => {
    if start / ticks_per_minute % 5 == taken { none } else { frame_tick(:every_minute, start) }
  })
}

test "above a frame a second, every loop moves though the second hand takes frames" {
  set_time_limit(120s)
  rate = each(Rate.fps_8, :fps_4, :fps_2)
  expect_every_loop_to_move(rate, start => if start % 16 == 0 {
    start
  } else {
    frame_tick(rate, start)
  })
}
