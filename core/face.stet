// All that a designer makes for one watch.
import ./chime { Chime, Strike, is_timetable, length_of, timetable }
import ./clock { MinuteOfDay, Tick, minute_of_day, ticks_per_day, ticks_per_minute }
import ./cue { hour_shown }
import ./energy { Costs, Price, least_allowance }
import ./hands { Hands }
import ./scene { Scene }
import ./show { Show, is_program, program, show_length }
import ./sprite { Sprite }

// The backdrop is the size of the screen, and is white where it's clear. The scenes are drawn over
// it in order, and the hands over them all.
pub type Face {
  pub readonly backdrop: Sprite,
  pub readonly hands: Hands,
  pub readonly scenes: List<Scene>,
  pub readonly chimes: List<Chime>,
  strikes: List<Strike>,
  shows: List<Show>,
}
  claim is_timetable(@strikes, @chimes)
  claim @strikes.sum(strike => Int(strike.sounding)) <= 2 * ticks_per_day
  claim is_program(@shows, @scenes, @backdrop.area()) and @shows.size <= 1440

pub type FaceProblem =
  | pivot_off_screen  // The hands would be out of sight for part of each hour.
  // There's one buzzer, and the chime at this index would start while it's in use.
  | chimes_overlap(chime: Size, minute: MinuteOfDay)
  // The scene at this index would start a show before or on the tick of the previous show's exit.
  | shows_overlap(scene: Size, minute: MinuteOfDay)
  // The show that it starts in this minute would exit at or after midnight.
  | show_reaches_midnight(scene: Size, minute: MinuteOfDay)

FaceProblem is Shown {
  fn text(self) -> Text {
    match self {
      :pivot_off_screen => "the hands' pivot is outside the backdrop"
      :chimes_overlap(chime, minute) => {
        "chime {chime} is due at {clock_text(minute)}, while a chime is playing"
      }
      :shows_overlap(scene, minute) => {
        "scene {scene} has a show at {clock_text(minute)}, before the previous show is over"
      }
      :show_reaches_midnight(scene, minute) => {
        "scene {scene} has a show at {clock_text(minute)} that isn't over before midnight"
      }
    }
  }
}

fn clock_text(minute: MinuteOfDay) -> Text { "{minute / 60}:{(minute % 60).zero_pad(2)}" }

pub fn Face.new(
  take backdrop: Sprite,
  hands: Hands,
  take scenes: List<Scene> = [],
  take chimes: List<Chime> = [],
) -> Face fails FaceProblem {
  claim if succeeds {
    identical(
      (result.backdrop, result.hands, result.scenes, result.chimes),
      (backdrop, hands, scenes, chimes),
    )
  }

  if hands.x >= backdrop.width() or hands.y >= backdrop.height() { fail :pivot_off_screen }
  strikes = timetable(chimes) catch overlap { fail :chimes_overlap(overlap.chime, overlap.minute) }
  shows = program(scenes, backdrop.area()) catch clash {
    match clash {
      :stage_in_use(scene, minute) => fail :shows_overlap(scene, minute)
      :reaches_midnight(scene, minute) => fail :show_reaches_midnight(scene, minute)
    }
  }

  Face { backdrop, hands, scenes, chimes, strikes, shows }
}

// The performance of a chime that starts in this minute of the day, if there is one.
pub fn strike_at(face: Face, minute: MinuteOfDay) -> Strike? {
  claim if result is some(strike) { strike.minute == minute and strike.is_whole(face.chimes) }
  claim every index in 0..face.chimes.size {
    face.chimes[index].is_due(minute) == (result?.chime == index)
  }

  claim if result is some(strike) { is_over_in_time(face, minute * 960, strike.ticks) }
  claim sounding_from(face, minute) == (result?.sounding else 0) + sounding_from(face, minute + 1)

  prove every j in 0..face.strikes.size {
    every i in 0..j { face.strikes[i].minute < face.strikes[j].minute }
  }

  strike = try face.strikes.get(face.strikes.partition_point(strike => strike.minute < minute))
  if strike.minute == minute { strike } else { none }
}

// What a request plays in this minute of the day. That's none if there's no hour chime, or if it
// has no notes.
pub fn hour_strike(face: Face, minute: MinuteOfDay) -> Strike? {
  claim never panics
  claim if result is some(strike) { strike.minute == minute and strike.is_whole(face.chimes) }
  claim every index in 0..face.chimes.size {
    answers_requests(face, index) == (result?.chime == index)
  }

  chime = try face.chimes.find_where(each => each.cue.loops is :hour_count)

  // The timetable has already added up its notes. If it has none, another may have its minute.
  cued = try strike_at(face, face.chimes[chime].cue.first)
  if cued.chime != chime { return none }
  (ticks, sounding) = (cued.ticks / cued.loops, cued.sounding / cued.loops)
  prove sounding <= ticks <= ticks_per_day
  loops = hour_shown(minute)
  Strike { minute, chime, loops, ticks: loops * ticks, sounding: loops * sounding }
}

// The chime at this index is the first that counts the hour, and has something to play.
pub spec fn answers_requests(face: Face, index: Int) -> Bool {
  chime = face.chimes.get(index) else return false
  chime.cue.loops is :hour_count
    and length_of(chime.notes) > 0
    and every earlier in 0..index { face.chimes[earlier].cue.loops is not :hour_count }
}

// Whether a chime of this length, started at this tick, would still have the buzzer when a later
// cued one is due, today or tomorrow.
pub fn runs_into_cue(face: Face, tick: Tick, length: Int) -> Bool {
  claim never panics
  claim result == not is_over_in_time(face, tick, length)

  passed = face.strikes.partition_point(strike => strike.minute <= minute_of_day(tick))
  next = face.strikes.get(passed) else face.strikes.first() else return false
  due = next.minute * ticks_per_minute + if passed < face.strikes.size { 0 } else { ticks_per_day }
  length > due - tick % ticks_per_day
}

// Something that starts at this tick is over by the time that each cued chime is next due.
pub spec fn is_over_in_time(face: Face, tick: Int, length: Int) -> Bool {
  every minute in 0..1440 {
    every chime in face.chimes {
      if chime.is_due(minute) { length <= ticks_until(minute, tick) }
    }
  }
}

// How long after this tick a minute of the day next begins.
spec fn ticks_until(minute: Int, tick: Int) -> Int {
  today = minute * 960 - tick % 1_382_400
  if today > 0 { today } else { today + 1_382_400 }
}

// For how many ticks the buzzer sounds in the chimes that start in this minute of the day or later.
pub fn sounding_from(face: Face, minute: Int) -> Int {
  claim never panics
  claim result == face.strikes.sum(strike => sounding_if_from(strike, minute))
  claim 0 <= result <= 2 * ticks_per_day

  var ticks = 0
  for i, strike in face.strikes {
    invariant 0 <= ticks <= face.strikes[..i].sum(each => Int(each.sounding))

    if strike.minute >= minute { ticks += strike.sounding }
  }

  ticks
}

spec fn sounding_if_from(strike: Strike, minute: Int) -> Int {
  if strike.minute >= minute { strike.sounding } else { 0 }
}

// The show that starts in this minute of the day, if there is one.
pub fn show_at(face: Face, minute: MinuteOfDay) -> Show? {
  claim never panics
  claim if result is some(show) {
    show.minute == minute
      and face.shows.has(show)
      and show.is_whole(face.scenes, face.backdrop.area())
      and has_no_entrance(face, minute * 960, show.exit())
  }

  claim every index in 0..face.scenes.size {
    (show_length(face.scenes[index], minute) > 0) == (result?.scene == index)
  }

  claim every costs: Costs {
    price_of_shows_from(face, costs, minute)
      == (result?.load.price(costs) else 0) + price_of_shows_from(face, costs, minute + 1)
  }

  prove every j in 0..face.shows.size {
    every i in 0..j { face.shows[i].minute < face.shows[j].minute }
  }

  show = try face.shows.get(face.shows.partition_point(show => show.minute < minute))
  if show.minute == minute { show } else { none }
}

// No show starts after one tick of the day, up to and including another.
pub spec fn has_no_entrance(face: Face, after: Int, last: Int) -> Bool {
  every show in face.shows { not after < show.minute * 960 <= last }
}

// The prices of the shows that start in this minute of the day or later.
pub fn price_of_shows_from(face: Face, costs: Costs, minute: Int) -> Price {
  claim never panics
  claim result == face.shows.sum(show => price_if_from(show, costs, minute))

  var total: Price = 0
  for i, show in face.shows {
    invariant total <= i * (1 << 90)

    if show.minute >= minute { total += show.load.price(costs) }
  }

  total
}

spec fn price_if_from(show: Show, costs: Costs, minute: Int) -> Int {
  if show.minute >= minute { show.load.price(costs) } else { 0 }
}

// On this allowance, a day that carries no spending cuts no chime and no show for want of energy,
// whatever the wrist does. It's an i128, since the dearest shows need more than any Energy.
pub fn Face.sure_allowance(self, costs: Costs) -> i128 {
  least_allowance(costs, @backdrop.height())
    + sounding_from(self, 0) * Int(costs.sound_per_tick)
    + price_of_shows_from(self, costs, 0)
}
