import ./clock { ticks_per_day, time }

type Short = Int where 1 <= it <= 700
type Early = Int where 0 <= it <= 3 * ticks_per_day

fn scene_of(lengths: [Int], showtime: Showtime) -> Scene {
  poses = lengths.map(ticks => Pose { sprite: 0, x: 0, y: 0, ticks })
  Scene([Sprite.parse("#")], poses, showtime)
}

test "a scene needs poses, and sprites for them" {
  expect Scene([], []) fails :no_poses
  expect Scene([], [Pose { sprite: 0, x: 0, y: 0, ticks: 1 }]) fails :missing_sprite(0)
}

test "a scene is where it would be if it had been played tick by tick" (
  first: Short,
  rest: List<Short>,
) {
  lengths = [Int(first)].list() + rest.map(ticks => Int(ticks))
  scene = scene_of(lengths, :all_day)
  var pose = 0, held = 0
  for tick in 0..3000 {
    expect scene.beat_at(tick).pose == pose
    held += 1
    if held == lengths[pose] { (pose, held) = ((pose + 1) % lengths.size, 0) }
  }
}

test "a night scene starts at its first minute, and runs through midnight" {
  scene = scene_of([4, 3], :during(23 * 60, 59))
  expect scene.beat_at(time(23, 0) - 1).pose is none
  expect scene.beat_at(time(23, 0)) == Beat { pose: 0, until: time(23, 0) + 4 }

  // An hour is 57,600 ticks, which is 4 more than a whole number of loops.
  expect scene.beat_at(time(0, 0, day: 1)) == Beat { pose: 1, until: time(0, 0, day: 1) + 3 }
  expect scene.beat_at(0).pose == 1
  expect scene.beat_at(time(1, 0) - 1).pose is not none and scene.beat_at(time(1, 0)).pose is none
}

test "a cuckoo comes out once for each hour, and then stays in" {
  scene = scene_of([10, 6], :cued(Cue { loops: :hour_count }))
  for tick in time(15, 0)..time(16, 0) {
    elapsed = tick - time(15, 0)
    expected: Size? = if elapsed >= 48 { none } else if elapsed % 16 < 10 { 0 } else { 1 }
    expect scene.beat_at(tick).pose == expected
  }
}

test "a pose never changes sooner than its beat says" (
  lengths: [Short; 3],
  showtime: Showtime,
  tick: Early,
) {
  scene = scene_of(lengths.map(ticks => Int(ticks)), showtime)
  beat = scene.beat_at(tick)
  expect beat.until > tick
  for later in tick..beat.until { expect scene.beat_at(later).pose == beat.pose }
}
