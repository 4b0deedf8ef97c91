// When in the day something is performed. A scene and a chime that share a cue start together.
import ./clock { MinuteOfDay, minutes_per_day }

pub type Interval = Int where 1 <= it <= minutes_per_day

pub type Loops =
  | times(u16)
  | hour_count  // From 1 to 12, by the hour in which the performance starts.

// A performance starts at the first minute, and again after each interval, up to and including the
// last minute. If the last is before the first, they go on past midnight.
pub data Cue {
  first: MinuteOfDay = 0,
  last: MinuteOfDay = minutes_per_day - 1,
  interval: Interval = 60,
  loops: Loops = :times(1),
}

// Whether a performance starts in this minute, which is counted from any midnight.
pub spec fn Cue.is_start(self, minute: Int) -> Bool {
  after = (minute - @first).floor_mod(1440)
  after % @interval == 0 and after <= (@last - @first).floor_mod(1440)
}

// How many times a performance goes round, if it starts in this minute.
pub spec fn Cue.loops_from(self, minute: Int) -> Int {
  hour = minute.floor_mod(1440) / 60
  match @loops {
    :times(count) => count
    :hour_count => if hour == 0 { 12 } else if hour <= 12 { hour } else { hour - 12 }
  }
}

// How long it takes the clock to get from one minute to another, going past midnight if it has to.
pub fn minutes_from(from: MinuteOfDay, to: MinuteOfDay) -> MinuteOfDay {
  claim result == (to - from).floor_mod(1440)

  if from <= to { to - from } else { to + minutes_per_day - from }
}

// The minutes since the latest performance started. That's 0 if one starts in this minute.
pub fn Cue.minutes_since_start(self, minute: MinuteOfDay) -> MinuteOfDay {
  claim @is_start(minute - result)
  claim every later in minute - result + 1..=minute { not @is_start(later) }

  since_first = minutes_from(@first, minute)
  reached = min(since_first, minutes_from(@first, @last))
  since_first - (reached - reached % @interval)
}

pub fn Cue.starts_at(self, minute: MinuteOfDay) -> Bool {
  claim result == @is_start(minute)

  @minutes_since_start(minute) == 0
}

// How many times the latest performance goes round.
pub fn Cue.loops_at(self, minute: MinuteOfDay) -> u16 {
  claim result == @loops_from(minute - @minutes_since_start(minute))

  match @loops {
    :times(count) => count
    :hour_count => hour_shown(minutes_from(@minutes_since_start(minute), minute))
  }
}

// The hour on a clock's dial, from 1 to 12.
pub fn hour_shown(minute: MinuteOfDay) -> u16 { u16((minute / 60 + 11) % 12 + 1) }
