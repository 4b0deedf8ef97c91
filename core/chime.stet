// Chimes, and the day's timetable of them for a watch's one buzzer.
import ./clock { MinuteOfDay, minutes_per_day, ticks_per_day, ticks_per_minute }
import ./cue { Cue }
import ./scene { Ticks }

// A note of 0 hertz is a rest, which costs nothing.
pub data Note { hertz: u16, ticks: Ticks }

// The notes are played once for each of the cue's loops.
pub data Chime { notes: List<Note>, cue: Cue }

// A performance lasts a day at most, or it would run into tomorrow's.
type Length = Int where 0 <= it <= ticks_per_day

// One performance of the chime at some index.
pub data Strike { minute: MinuteOfDay, chime: Size, loops: u16, ticks: Length, sounding: Length }

// The chime at this index would start, or start again, while the buzzer is still in use.
pub data Overlap { chime: Size, minute: MinuteOfDay }

// Every performance in a day, in order of time. One that would take no time is left out.
pub fn timetable(chimes: [Chime]) -> List<Strike> fails Overlap {
  var strikes = List<Strike>(), busy_until = 0
  for minute in 0..minutes_per_day {
    for index, chime in chimes {
      if not chime.cue.starts_at(minute) { continue }
      strike = strike_of(chime, index, minute)
      if strike.ticks == 0 { continue }
      if minute * ticks_per_minute < busy_until { fail Overlap { chime: index, minute } }
      busy_until = minute * ticks_per_minute + strike.ticks
      strikes.push(strike)
    }
  }

  if strikes.first() is some(first)
      and ticks_per_day + first.minute * ticks_per_minute < busy_until {
    fail Overlap { chime: first.chime, minute: first.minute }
  }

  strikes
}

fn strike_of(chime: Chime, index: Size, minute: MinuteOfDay) -> Strike fails Overlap {
  loops = chime.cue.loops_at(minute)
  var ticks = 0, sounding = 0
  for note in chime.notes {
    ticks += note.ticks * loops
    if note.hertz > 0 { sounding += note.ticks * loops }
    if ticks > ticks_per_day { fail Overlap { chime: index, minute } }
  }

  Strike { minute, chime: index, loops, ticks, sounding }
}
