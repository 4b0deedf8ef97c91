// Looping scenes. A scene keeps no position of its own: its pose is worked out from the clock, so a
// frame that's skipped, or a pause of any length, can't put it out of step.
import ./bitmap { Span }
import ./clock { MinuteOfDay, Tick, minute_of_day, next_multiple, ticks_per_day, ticks_per_minute }
import ./cue { Cue, minutes_from }
import ./sprite { Sprite, draw_row }

pub type Ticks = Int where 1 <= it <= 0xffff_ffff

// One of the scene's sprites, held for some ticks with its top left corner at x and y. It may be
// partly or wholly off the screen.
pub data Pose { sprite: Size, x: i32, y: i32, ticks: Ticks }

pub type Showtime =
  | all_day  // It has been looping since tick 0.
  | during(first: MinuteOfDay, last: MinuteOfDay)  // It starts afresh at the first minute each day.
  | cued(Cue)  // It's off the stage between performances, and each one cuts the last one short.

pub type Scene {
  sprites: List<Sprite>,
  poses: List<Pose>,
  ends: List<Int>,  // How far into the loop each pose ends.
  showtime: Showtime,
}
  claim @poses.size > 0 and @ends.size == @poses.size
  claim every i in 0..@poses.size { @ends[i] == start_of(@poses, i + 1) }

// How far into a loop a pose starts, if those before it are each held for their whole time.
spec fn start_of(poses: [Pose], index: Int) -> Int { poses[..index].sum(pose => Int(pose.ticks)) }

pub type SceneProblem = no_poses | missing_sprite(pose: Size)

SceneProblem is Shown {
  fn text(self) -> Text {
    match self {
      :no_poses => "a scene needs at least one pose"
      :missing_sprite(pose) => "pose {pose} names a sprite that the scene doesn't have"
    }
  }
}

pub fn Scene.new(
  take sprites: List<Sprite>,
  take poses: List<Pose>,
  showtime: Showtime = :all_day,
) -> Scene fails SceneProblem {
  if poses.is_empty() { fail :no_poses }
  var ends = List<Int>(), end = 0
  for index, pose in poses {
    if pose.sprite >= sprites.size { fail :missing_sprite(index) }
    end += pose.ticks
    ends.push(end)
  }

  Scene { sprites, poses, ends, showtime }
}

// What a scene is doing at some tick. `pose` is an index, or none if the scene is off the stage. It
// stays the same at least until just before the tick `until`.
pub data Beat { pose: Size?, until: Int }

internal fn Scene.beat_at(self, tick: Tick) -> Beat {
  // The pose is the one that playing without a pause would have reached.
  spec loop_length = start_of(@poses, @poses.size)

  claim if ticks_on_stage(@showtime, @ends[@ends.size - 1], tick) is some(played) {
    result.pose is some(index)
      and index < @poses.size
      and start_of(@poses, index) <= played % loop_length < start_of(@poses, index + 1)
  } else {
    result.pose is none
  }

  // Scenes only come on, or start again, as a minute begins.
  next_minute = next_multiple(tick, ticks_per_minute)
  length = @ends[@ends.size - 1]
  elapsed = ticks_on_stage(@showtime, length, tick)
    else return Beat { pose: none, until: next_minute }

  phase = elapsed % length
  pose = @ends.partition_point(end => end <= phase)
  Beat { pose, until: min(tick + (@ends[pose] - phase), next_minute) }
}

// Whether the scene comes on, goes off or starts a new performance as this minute begins.
internal fn Scene.enters_or_exits(self, minute: MinuteOfDay) -> Bool {
  if @showtime is :all_day { return false }

  // The other showtimes are the same each day, and on day 1 there's always a tick before.
  tick = ticks_per_day + minute * ticks_per_minute
  length = @ends[@ends.size - 1]
  match ticks_on_stage(@showtime, length, tick) {
    some(elapsed) => elapsed == 0
    none => ticks_on_stage(@showtime, length, tick - 1) is not none
  }
}

// How long a scene with a loop of this length has been performing, or none if it isn't.
fn ticks_on_stage(showtime: Showtime, length: Int, tick: Tick) -> Int? {
  minute = minute_of_day(tick)
  into_minute = tick % ticks_per_minute
  match showtime {
    :all_day => tick
    :during(first, last) => {
      minutes = minutes_from(first, minute)
      if minutes > minutes_from(first, last) { return none }
      minutes * ticks_per_minute + into_minute
    }
    :cued(cue) => {
      elapsed = cue.minutes_since_start(minute) * ticks_per_minute + into_minute
      if elapsed / length < cue.loops_at(minute) { elapsed } else { none }
    }
  }
}

// The rows of the screen that a pose covers.
pub fn rows_of_pose(scene: Scene, index: Size) -> Span {
  pose = scene.poses[index]
  Span { start: pose.y, end: pose.y + scene.sprites[pose.sprite].height() }
}

// Draws a pose over row y of the screen, which has to be one of its rows.
pub fn draw_pose(scene: Scene, index: Size, y: Int, edit row: [u64]) {
  pose = scene.poses[index]
  draw_row(scene.sprites[pose.sprite], y - pose.y, pose.x, edit row)
}
