// Shows, which are the performances of featured scenes, and the day's program of them.
import ./bitmap { Extent, Span, count_in_either }
import ./clock { MinuteOfDay, minutes_per_day, ticks_per_day, ticks_per_minute }
import ./energy { Costs, Price }
import ./scene { Scene, rows_of_pose }

// A show exits on the day that it starts.
type Length = Int where 0 < it < ticks_per_day

// One performance of the scene at some index. Its exit is `ticks` after its entrance.
pub data Show { minute: MinuteOfDay, scene: Size, ticks: Length, load: Load }

// The tick of the day that's its first off the stage.
pub fn Show.exit(self) -> Int { @minute * ticks_per_minute + @ticks }

// Some frames, and the rows that they draw in all.
pub data Load { frames: Size = 0, rows: Size = 0 }

// What it would cost if every row were sent.
pub fn Load.price(self, costs: Costs) -> Price {
  i128(@frames) * costs.frame + i128(@rows) * (Int(costs.draw_row) + costs.send_row)
}

// An entrance, a change of pose or an exit. It's due `at` ticks into a show that lasts for `ticks`,
// and `previous` is when the step before it was, or -1.
pub data Step { ticks: Length, previous: Int = -1, at: Int = 0 } where -1 <= previous < at <= ticks

// The step after this one, or none if this is the exit.
pub fn Step.next(self, scene: Scene) -> Step? {
  left = @ticks - @at
  if left == 0 { return none }

  // A lone pose doesn't change as the loop goes round.
  held = if scene.pose_count() == 1 { left } else { min(scene.pose_after(@at).1, left) }
  Step { ticks: @ticks, previous: @at, at: @at + held }
}

// How many of the screen's rows are level with the old sprite or the new one.
pub fn Step.rows(self, scene: Scene, height: Extent) -> Size {
  count_in_either(rows_after(scene, @ticks, @previous), rows_after(scene, @ticks, @at), height)
}

fn rows_after(scene: Scene, ticks: Length, played: Int) -> Span {
  if not 0 <= played < ticks { return Span { start: 0, end: 0 } }
  rows_of_pose(scene, scene.pose_after(played).0)
}

fn load_of(scene: Scene, ticks: Length, height: Extent) -> Load {
  var load = Load {}, next = some(Step { ticks })
  while next is some(step) {
    decreases if next is some(due) { due.ticks - due.previous } else { 0 }

    rows = step.rows(scene, height)
    load = Load { frames: load.frames + Int(rows > 0), rows: load.rows + rows }
    next = step.next(scene)
  }

  load
}

// Why the show of this scene can't start in this minute.
pub type Clash =
  | stage_in_use(scene: Size, minute: MinuteOfDay)
  | reaches_midnight(scene: Size, minute: MinuteOfDay)

// Every show in a day, in order of time.
pub fn program(scenes: [Scene], height: Extent) -> List<Show> fails Clash {
  var shows = List<Show>()
  for minute in 0..minutes_per_day {
    for index, scene in scenes {
      cue = scene.featured_cue() else continue
      if not cue.starts_at(minute) or cue.loops_at(minute) == 0 { continue }
      if shows.last() is some(last) and minute * ticks_per_minute <= last.exit() {
        fail :stage_in_use(index, minute)
      }

      length = i128(cue.loops_at(minute)) * scene.loop_length()
      if minute * ticks_per_minute + length >= ticks_per_day {
        fail :reaches_midnight(index, minute)
      }

      ticks = Int(length)
      shows.push(Show { minute, scene: index, ticks, load: load_of(scene, ticks, height) })
    }
  }

  shows
}
