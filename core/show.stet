// Shows, which are the performances of featured scenes, and the day's program of them.
import ./clock { MinuteOfDay, minutes_per_day, ticks_per_day, ticks_per_minute }
import ./scene { Scene }

// A show exits on the day that it starts.
type Length = Int where 0 < it < ticks_per_day

// One performance of the scene at some index. Its exit is `ticks` after its entrance.
pub data Show { minute: MinuteOfDay, scene: Size, ticks: Length }

// The tick of the day that's its first off the stage.
pub fn Show.exit(self) -> Int { @minute * ticks_per_minute + @ticks }

// Why the show of this scene can't start in this minute.
pub type Clash =
  | stage_in_use(scene: Size, minute: MinuteOfDay)
  | reaches_midnight(scene: Size, minute: MinuteOfDay)

// Every show in a day, in order of time.
pub fn program(scenes: [Scene]) -> List<Show> fails Clash {
  var shows = List<Show>()
  for minute in 0..minutes_per_day {
    for index, scene in scenes {
      cue = scene.featured_cue() else continue
      if not cue.starts_at(minute) or cue.loops_at(minute) == 0 { continue }
      if shows.last() is some(last) and minute * ticks_per_minute <= last.exit() {
        fail :stage_in_use(index, minute)
      }

      shows.push(show_of(scene, index, minute, cue.loops_at(minute)))
    }
  }

  shows
}

fn show_of(scene: Scene, index: Size, minute: MinuteOfDay, loops: u16) -> Show fails Clash {
  proved require loops > 0

  ticks = i128(loops) * scene.loop_length()
  if minute * ticks_per_minute + ticks >= ticks_per_day { fail :reaches_midnight(index, minute) }
  Show { minute, scene: index, ticks: Int(ticks) }
}
