// Shows, which are the performances of featured scenes, and the day's program of them.
import ./bitmap { Area, Span, count_in_either, empty_span }
import ./clock { MinuteOfDay, minutes_per_day, ticks_per_day, ticks_per_minute }
import ./energy { Costs, Energy, Price, frame_cost }
import ./scene { Scene, rows_of_pose }

// A show exits on the day that it starts.
type Length = Int where 0 < it < ticks_per_day

// One performance of the scene at some index. Its exit is `ticks` after its entrance.
pub data Show { minute: MinuteOfDay, scene: Size, ticks: Length, load: Load }

// The tick of the day that's its first off the stage.
pub fn Show.exit(self) -> Int { @minute * ticks_per_minute + @ticks }

// Some frames, and the rows that they draw in all.
pub data Load { frames: Size = 0, rows: Size = 0 }

// What it would cost if every row were sent.
pub fn Load.price(self, costs: Costs) -> Price {
  i128(@frames) * costs.frame + i128(@rows) * (Int(costs.draw_row) + costs.send_row)
}

// An entrance, a change of pose or an exit. It's due `at` ticks into a show that lasts for `ticks`,
// and `previous` is when the step before it was, or -1.
pub data Step { ticks: Length, previous: Int = -1, at: Int = 0 } where -1 <= previous < at <= ticks

// The step after this one, or none if this is the exit.
pub fn Step.next(self, scene: Scene) -> Step? {
  // It skips no change of pose, and doesn't stop short of the exit.
  claim never panics
  claim (result is none) == (@at == @ticks)
  claim if result is some(next) {
    next.ticks == @ticks and next.previous == @at and next.skips_no_pose(scene)
  }

  left = @ticks - @at
  if left == 0 { return none }

  // A lone pose doesn't change as the loop goes round.
  held = if scene.pose_count() == 1 { left } else { min(scene.pose_after(@at).1, left) }
  Step { ticks: @ticks, previous: @at, at: @at + held }
}

pub spec fn Step.skips_no_pose(self, scene: Scene) -> Bool {
  @previous >= 0 and every played in @previous..@at {
    scene.pose_after(played).0 == scene.pose_after(@previous).0
  }
}

// How many of the screen's rows the old sprite or the new one covers.
pub fn Step.rows(self, scene: Scene, screen: Area) -> Size {
  claim never panics
  claim result <= screen.height

  (before, after) = (@rows_after(scene, @previous, screen), @rows_after(scene, @at, screen))
  count_in_either(before, after, screen.height)
}

fn Step.rows_after(self, scene: Scene, played: Int, screen: Area) -> Span {
  if not 0 <= played < @ticks { return empty_span }
  rows_of_pose(scene, scene.pose_after(played).0, screen)
}

// The price of a frame that may draw and send this many rows.
internal fn price_of_rows(costs: Costs, rows: Size) -> Energy {
  proved require rows <= 65_535

  frame_cost(costs, rows, rows)
}

// The prices of this step's frame and of all the later ones.
pub spec fn price_from(step: Step, scene: Scene, screen: Area, costs: Costs) -> Int {
  decreases step.ticks - step.at

  claim result >= 0

  price_of_rows(costs, step.rows(scene, screen))
    + if step.next(scene) is some(next) { price_from(next, scene, screen, costs) } else { 0 }
}

fn load_of(scene: Scene, ticks: Length, screen: Area) -> Load {
  claim every costs: Costs {
    result.price(costs) == price_from(Step { ticks }, scene, screen, costs)
  }

  var load = Load {}, step = Step { ticks }
  loop {
    decreases step.ticks - step.at
    invariant load.frames <= step.at and load.rows <= step.at * 65_535
    invariant every costs: Costs {
      load.price(costs) + price_from(step, scene, screen, costs)
        == price_from(Step { ticks }, scene, screen, costs)
    }

    rows = step.rows(scene, screen)
    load = Load { frames: load.frames + Int(rows > 0), rows: load.rows + rows }
    step = step.next(scene) else return load
  }
}

// Why the show of this scene can't start in this minute.
pub type Clash =
  | stage_in_use(scene: Size, minute: MinuteOfDay)
  | reaches_midnight(scene: Size, minute: MinuteOfDay)

// How long the show is that a scene starts in this minute, or 0 if it starts none.
pub spec fn show_length(scene: Scene, minute: Int) -> Int {
  cue = scene.featured_cue() else return 0
  if cue.is_start(minute) { cue.loops_from(minute) * scene.loop_length() } else { 0 }
}

// Whether it has all the loops that its cue gives it, and the price of all its frames.
pub spec fn Show.is_whole(self, scenes: [Scene], screen: Area) -> Bool {
  scene = scenes.get(@scene) else return false
  @ticks == show_length(scene, @minute) and @exit() < ticks_per_day and every costs: Costs {
    @load.price(costs) == price_from(Step { ticks: @ticks }, scene, screen, costs)
  }
}

// Each show is whole, and exits before the next starts. None is left out.
pub spec fn is_program(shows: [Show], scenes: [Scene], screen: Area) -> Bool {
  are_in_turn(shows, scenes, screen)
    and every minute in 0..1440 { has_minute(shows, scenes, minute, scenes.size) }
}

spec fn are_in_turn(shows: [Show], scenes: [Scene], screen: Area) -> Bool {
  (every show in shows { show.is_whole(scenes, screen) }) and every j in 0..shows.size {
    every i in 0..j { shows[i].exit() < shows[j].minute * 960 }
  }
}

// Those of the first `count` scenes that start a show in this minute have it.
spec fn has_minute(shows: [Show], scenes: [Scene], minute: Int, count: Int) -> Bool {
  every index in 0..min(count, scenes.size) {
    if show_length(scenes[index], minute) > 0 {
      any show in shows { show.minute == minute and show.scene == index }
    }
  }
}

// Every show in a day, in order of time.
pub fn program(scenes: [Scene], screen: Area) -> List<Show> fails Clash {
  claim if succeeds {
    is_program(result, scenes, screen) and result.size <= minutes_per_day
  }

  var shows = List<Show>()
  for minute in 0..minutes_per_day {
    for index, scene in scenes {
      invariant are_in_turn(shows, scenes, screen)
        and shows.size <= (shows.last()?.minute else 0) + 1
      invariant every earlier in 0..minute { has_minute(shows, scenes, earlier, scenes.size) }
      invariant has_minute(shows, scenes, minute, index)

      cue = scene.featured_cue() else continue
      if not cue.starts_at(minute) or cue.loops_at(minute) == 0 { continue }
      if shows.last() is some(last) and minute * ticks_per_minute <= last.exit() {
        fail :stage_in_use(index, minute)
      }

      length = i128(cue.loops_at(minute)) * scene.loop_length()
      if minute * ticks_per_minute + length >= ticks_per_day {
        fail :reaches_midnight(index, minute)
      }

      ticks = Int(length)
      shows.push(Show { minute, scene: index, ticks, load: load_of(scene, ticks, screen) })
    }
  }

  shows
}
