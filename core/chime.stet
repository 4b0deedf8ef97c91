// Chimes, and the day's timetable of them for a watch's one buzzer.
import ./clock { MinuteOfDay, minutes_per_day, ticks_per_day, ticks_per_minute }
import ./cue { Cue }
import ./scene { Ticks }

// A note of 0 hertz is a rest, which costs nothing.
pub data Note { hertz: u16, ticks: Ticks }

internal fn Note.end(self, start: Int) -> Int {
  proved require start < 1 << 62

  start + @ticks
}

// The notes are played once for each of the cue's loops.
pub data Chime { notes: List<Note>, cue: Cue }

pub spec fn length_of(notes: [Note]) -> Int { notes.sum(note => Int(note.ticks)) }

pub spec fn sounding_of(notes: [Note]) -> Int {
  notes.sum(note => if note.hertz > 0 { Int(note.ticks) } else { 0 })
}

// Whether the chime starts in this minute, and has anything to play.
pub spec fn Chime.is_due(self, minute: Int) -> Bool {
  @cue.is_start(minute) and @cue.loops_from(minute) * length_of(@notes) > 0
}

// A cued performance lasts a day at most, or it would run into tomorrow's. A request can have
// twelve times as many loops.
type Length = Int where 0 <= it <= 12 * ticks_per_day

// One performance of the chime at some index.
pub data Strike { minute: MinuteOfDay, chime: Size, loops: u16, ticks: Length, sounding: Length }

// Whether it's all of its chime, as many times over as the cue says for its minute.
pub spec fn Strike.is_whole(self, chimes: [Chime]) -> Bool {
  chime = chimes.get(@chime) else return false
  @loops == chime.cue.loops_from(@minute)
    and @ticks == @loops * length_of(chime.notes)
    and @sounding == @loops * sounding_of(chime.notes)
}

internal fn Strike.notes(self, chimes: [Chime]) -> [Note] {
  proved require @is_whole(chimes)

  chimes[@chime].notes
}

// Each strike is a whole chime that's due, and ends before the next starts, even if that's
// tomorrow. None is left out.
pub spec fn is_timetable(strikes: [Strike], chimes: [Chime]) -> Bool {
  are_in_turn(strikes, chimes)
    and (every strike in strikes {
      strike.minute * 960 + strike.ticks <= ticks_per_day + strikes[0].minute * 960
    })
    and every minute in 0..1440 { has_minute(strikes, chimes, minute, chimes.size) }
}

spec fn are_in_turn(strikes: [Strike], chimes: [Chime]) -> Bool {
  (every strike in strikes {
    strike.is_whole(chimes)
      and chimes[strike.chime].is_due(strike.minute)
      and strike.sounding <= strike.ticks <= ticks_per_day
  })
    and every j in 0..strikes.size {
      every i in 0..j {
        strikes[i].minute * 960 + strikes[i].ticks <= strikes[j].minute * 960
      }
    }
}

// Those of the first `count` chimes that are due in this minute have their strikes.
spec fn has_minute(strikes: [Strike], chimes: [Chime], minute: Int, count: Int) -> Bool {
  every index in 0..min(count, chimes.size) {
    if chimes[index].is_due(minute) {
      any strike in strikes { strike.minute == minute and strike.chime == index }
    }
  }
}

// The chime at this index would start, or start again, while the buzzer is still in use.
pub data Overlap { chime: Size, minute: MinuteOfDay }

// Every performance in a day, in order of time. One that would take no time is left out.
pub fn timetable(chimes: [Chime]) -> List<Strike> fails Overlap {
  claim if succeeds { is_timetable(result, chimes) }
  claim if succeeds {
    result.sum(strike => Int(strike.sounding)) <= 2 * ticks_per_day
  }

  var strikes = List<Strike>(), busy_until = 0
  for minute in 0..minutes_per_day {
    invariant are_in_turn(strikes, chimes) and end_by(strikes, busy_until)
    invariant every earlier in 0..minute { has_minute(strikes, chimes, earlier, chimes.size) }

    for index, chime in chimes {
      invariant are_in_turn(strikes, chimes) and end_by(strikes, busy_until)
      invariant every earlier in 0..minute { has_minute(strikes, chimes, earlier, chimes.size) }

      if not chime.cue.starts_at(minute) { continue }
      strike = strike_of(chime, index, minute)
      if strike.ticks == 0 { continue }
      if minute * ticks_per_minute < busy_until { fail Overlap { chime: index, minute } }
      busy_until = minute * ticks_per_minute + strike.ticks
      strikes.push(strike)
    }
  }

  if strikes.first() is some(first)
      and ticks_per_day + first.minute * ticks_per_minute < busy_until {
    fail Overlap { chime: first.chime, minute: first.minute }
  }

  strikes
}

spec fn end_by(strikes: [Strike], tick: Int) -> Bool {
  strikes.sum(strike => Int(strike.sounding)) <= tick <= 2 * ticks_per_day
    and every strike in strikes { strike.minute * 960 + strike.ticks <= tick }
}

fn strike_of(chime: Chime, index: Size, minute: MinuteOfDay) -> Strike fails Overlap {
  proved require chime.cue.is_start(minute)

  claim if succeeds {
    result.minute == minute
      and result.chime == index
      and result.loops == chime.cue.loops_from(minute)
      and result.ticks == result.loops * length_of(chime.notes)
      and result.sounding == result.loops * sounding_of(chime.notes)
      and result.sounding <= result.ticks <= ticks_per_day
  }

  loops = chime.cue.loops_at(minute)
  var ticks = 0, sounding = 0
  for i, note in chime.notes {
    invariant 0 <= sounding <= ticks <= ticks_per_day
    invariant ticks == loops * length_of(chime.notes[..i])

    ticks += note.ticks * loops
    if note.hertz > 0 { sounding += note.ticks * loops }
    if ticks > ticks_per_day { fail Overlap { chime: index, minute } }
  }

  Strike { minute, chime: index, loops, ticks, sounding }
}
