// Looping scenes. A scene keeps no position of its own: its pose is worked out from the clock, so a
// frame that's skipped, or a pause of any length, can't put it out of step.
import ./bitmap { Area, Span, bit_at, empty_span }
import ./clock { MinuteOfDay, Tick, minute_of_day, next_multiple, ticks_per_day, ticks_per_minute }
import ./cue { Cue, minutes_from }
import ./sprite { Sprite, draw_row, looks_black }

pub type Ticks = Int where 1 <= it <= 0xffff_ffff

// One of the scene's sprites, held for some ticks with its top left corner at x and y. It may be
// partly or wholly off the screen.
pub data Pose { sprite: Size, x: i32, y: i32, ticks: Ticks }

pub type Showtime =
  | all_day  // It has been looping since tick 0.
  | during(first: MinuteOfDay, last: MinuteOfDay)  // It starts afresh at the first minute each day.
  | cued(Cue)  // It's off the stage between performances, and each one cuts the last one short.
  // Each performance is a show, which has frames and energy of its own, and plays whole or not at
  // all.
  | featured(Cue)

type End = Int where it > 0

pub type Scene {
  sprites: List<Sprite>,
  poses: List<Pose>,
  ends: List<End>,  // How far into the loop each pose ends.
  showtime: Showtime,
} where poses.size > 0, ends.size == poses.size, poses.all(pose => pose.sprite < sprites.size)
  claim every i in 0..@poses.size { @ends[i] == start_of(@poses, i + 1) }

// How far into a loop a pose starts, if those before it are each held for their whole time.
spec fn start_of(poses: [Pose], index: Int) -> Int { poses[..index].sum(pose => Int(pose.ticks)) }

pub type SceneProblem = no_poses | missing_sprite(pose: Size)

SceneProblem is Shown {
  fn text(self) -> Text {
    match self {
      :no_poses => "a scene needs at least one pose"
      :missing_sprite(pose) => "pose {pose} names a sprite that the scene doesn't have"
    }
  }
}

pub fn Scene.new(
  take sprites: List<Sprite>,
  take poses: List<Pose>,
  showtime: Showtime = :all_day,
) -> Scene fails SceneProblem {
  // With more, the loop's length might not fit in an Int.
  require poses.size <= 1 << 31

  claim fails == (poses.is_empty() or poses.any(pose => pose.sprite >= sprites.size))
  claim if succeeds {
    result.sprites == sprites and result.poses == poses and result.showtime == showtime
  }

  if poses.is_empty() { fail :no_poses }
  var ends = List<End>(), end = 0
  for index, pose in poses {
    if pose.sprite >= sprites.size { fail :missing_sprite(index) }
    end += pose.ticks
    ends.push(end)
  }

  Scene { sprites, poses, ends, showtime }
}

internal fn Scene.featured_cue(self) -> Cue? {
  if @showtime is :featured(cue) { cue } else { none }
}

internal fn Scene.loop_length(self) -> End {
  claim result == start_of(@poses, @poses.size)

  @ends[@ends.size - 1]
}

// What a scene is doing at some tick. `pose` is an index, or none if the scene is off the stage. It
// stays the same at least until just before the tick `until`.
pub data Beat { pose: Size?, until: Size }

// The clock alone never puts a featured scene on the stage, since its show may have been cut.
internal fn Scene.beat_at(self, tick: Tick) -> Beat {
  // The pose is the one that playing without a pause would have reached.
  spec loop_length = start_of(@poses, @poses.size)

  claim if ticks_on_stage(@showtime, @ends[@ends.size - 1], tick) is some(played) {
    result.pose is some(index)
      and index < @poses.size
      and start_of(@poses, index) <= played % loop_length < start_of(@poses, index + 1)
  } else {
    result.pose is none
  }

  claim never panics
  claim terminates
  claim if result.pose is some(index) { index < @pose_count() }
  claim tick < result.until <= tick - tick % 960 + 960

  // Scenes only come on, or start again, as a minute begins.
  next_minute = next_multiple(tick, ticks_per_minute)
  length = @loop_length()
  elapsed = ticks_on_stage(@showtime, length, tick)
    else return Beat { pose: none, until: next_minute }

  (pose, held) = @pose_after(elapsed)
  Beat { pose, until: tick + min(held, next_minute - tick) }
}

// The pose that it has reached this many ticks into a performance, and how much longer that's held.
internal fn Scene.pose_after(self, played: Size) -> (Size, Int) {
  spec into_loop = played % @loop_length()

  claim never panics
  claim terminates
  claim result.0 < @pose_count() and result.1 > 0
  claim start_of(@poses, result.0) <= into_loop
  claim into_loop + result.1 == start_of(@poses, result.0 + 1)

  phase = played % @loop_length()
  pose = @ends.partition_point(end => end <= phase)
  (pose, @ends[pose] - phase)
}

// So a watch that sleeps until a beat's end misses no pose.
pub proof fn pose_holds_until_beat_ends(scene: Scene, tick: Tick, later: Tick) {
  require tick <= later < scene.beat_at(tick).until

  claim scene.beat_at(later).pose == scene.beat_at(tick).pose
}

// Whether the scene comes on, goes off or starts a new performance as this minute begins.
internal fn Scene.enters_or_exits(self, minute: MinuteOfDay) -> Bool {
  if @showtime is :all_day { return false }

  // The other showtimes are the same each day, and on day 1 there's always a tick before.
  tick = ticks_per_day + minute * ticks_per_minute
  length = @loop_length()
  match ticks_on_stage(@showtime, length, tick) {
    some(elapsed) => elapsed == 0
    none => ticks_on_stage(@showtime, length, tick - 1) is not none
  }
}

// Whether any of the scene's sprite is within a screen of this size, at this tick.
internal fn Scene.is_in_view(self, tick: Tick, screen: Area) -> Bool {
  index = @beat_at(tick).pose else return false
  not rows_of_pose(self, index, screen).is_empty()
}

// The minute in which the latest performance began, counted like the tick from day 0's midnight.
spec fn began_in(showtime: Showtime, tick: Int, minute: Int) -> Bool {
  minute <= tick / 960
    and is_start(showtime, minute)
    and every later in minute + 1..=tick / 960 { not is_start(showtime, later) }
}

spec fn is_start(showtime: Showtime, minute: Int) -> Bool {
  match showtime {
    :all_day => minute == 0
    :during(first, _) => minute.floor_mod(1440) == first
    :cued(cue) | :featured(cue) => cue.is_start(minute)
  }
}

// Whether a performance that began in this minute has yet to end.
spec fn lasts_until(showtime: Showtime, length: Int, minute: Int, tick: Int) -> Bool {
  match showtime {
    :all_day => true
    :during(first, last) => tick / 960 <= minute + (last - first).floor_mod(1440)
    :cued(cue) => tick < minute * 960 + cue.loops_from(minute) * length
    :featured(_) => false
  }
}

// How long a scene with a loop of this length has been performing, or none if it isn't.
fn ticks_on_stage(showtime: Showtime, length: Int, tick: Tick) -> Int? {
  require length > 0

  claim never panics
  claim any start in -1440..=tick / 960 {
    began_in(showtime, tick, start)
      and (result is not none) == lasts_until(showtime, length, start, tick)
      and if result is some(played) { played == tick - start * 960 }
  }

  spec began = match showtime {
    :all_day => 0
    :during(first, _) => tick / 960 - minutes_from(first, minute_of_day(tick))
    :cued(cue) | :featured(cue) => tick / 960 - cue.minutes_since_start(minute_of_day(tick))
  }

  prove began_in(showtime, tick, began) by { cases showtime }

  minute = minute_of_day(tick)
  into_minute = tick % ticks_per_minute
  match showtime {
    :all_day => tick
    :during(first, last) => {
      minutes = minutes_from(first, minute)
      if minutes > minutes_from(first, last) { return none }
      minutes * ticks_per_minute + into_minute
    }
    :cued(cue) => {
      elapsed = cue.minutes_since_start(minute) * ticks_per_minute + into_minute
      if elapsed / length < cue.loops_at(minute) { elapsed } else { none }
    }
    :featured(_) => none
  }
}

internal fn Scene.pose_count(self) -> Size { @poses.size }

// Whether a pixel of the screen looks black with this pose drawn over it.
pub spec fn pose_looks_black(scene: Scene, index: Size, x: Int, y: Int, over_black: Bool) -> Bool {
  pose = scene.poses.get(index) else return over_black
  looks_black(scene.sprites[pose.sprite], x - pose.x, y - pose.y, over_black)
}

// The screen's rows that a pose covers. There are none if it's beyond any edge.
pub fn rows_of_pose(scene: Scene, index: Size, screen: Area) -> Span {
  require index < scene.pose_count()

  claim never panics
  claim result.is_within(screen.height)
  claim every x in 0..screen.width {
    every y in 0..screen.height {
      every over: Bool {
        result.has(y) or pose_looks_black(scene, index, x, y, over) == over
      }
    }
  }

  pose = scene.poses[index]
  if -scene.sprites[pose.sprite].width() < pose.x < screen.width {
    rows_level_with(scene, index).clipped(screen.height)
  } else {
    empty_span
  }
}

fn rows_level_with(scene: Scene, index: Size) -> Span {
  require index < scene.pose_count()

  claim every x: Int, y: Int, over: Bool {
    result.has(y) or pose_looks_black(scene, index, x, y, over) == over
  }

  pose = scene.poses[index]
  Span { start: pose.y, end: pose.y + scene.sprites[pose.sprite].height() }
}

// Draws a pose over row y of the screen, which has to be one of its rows.
pub fn draw_pose(scene: Scene, index: Size, y: Int, edit row: [u64]) {
  require index < scene.pose_count(), rows_level_with(scene, index).has(y)

  claim every x in 0..row.size * 64 {
    bit_at(row, x) == pose_looks_black(scene, index, x, y, bit_at(old row, x))
  }

  pose = scene.poses[index]
  draw_row(scene.sprites[pose.sprite], y - pose.y, pose.x, edit row)
}
