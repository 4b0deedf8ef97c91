import ./chime { Note }
import ./cue { Cue }
import ./hands { Hand }
import ./scene { Pose, Showtime }

fn face_with(take chimes: List<Chime> = [], take scenes: List<Scene> = []) -> Face {
  hands = Hands { x: 0, y: 0, hour: Hand { length: 1 }, minute: Hand { length: 1 } }
  Face(Sprite.parse("o"), hands, scenes, chimes)
}

fn beep(minute: MinuteOfDay, ticks: Int) -> Chime {
  Chime { notes: [Note { hertz: 440, ticks }], cue: Cue { first: minute, last: minute } }
}

test "a face finds each minute's chime, and how much sound is still to come" {
  face = face_with([beep(1439, 7), beep(0, 3)])
  expect strike_at(face, 0)?.chime == 1 and strike_at(face, 1439)?.chime == 0
  expect strike_at(face, 1) is none
  expect [0, 1, 1439, 1440].map(minute => sounding_from(face, minute)) == [10, 7, 7, 0]
}

test "a face whose chimes overlap is refused" {
  expect face_with([beep(60, 961), beep(61, 1)]) fails :chimes_overlap(1, 61)
}

fn counting(minute: MinuteOfDay, take notes: List<Note>) -> Chime {
  Chime { notes, cue: Cue { first: minute, last: minute, loops: :hour_count } }
}

test "the hour chime is the first that counts the hour, and has the clock's loops at any time" {
  call = counting(300, [Note { hertz: 660, ticks: 3 }, Note { hertz: 0, ticks: 5 }])
  face = face_with([beep(0, 1), call, counting(120, [Note { hertz: 440, ticks: 1 }])])
  (minute, loops) = each((0, 12), (59, 12), (60, 1), (719, 11), (720, 12), (780, 1), (1439, 11))
  expect hour_strike(face, minute)
    == Strike { minute, chime: 1, loops: u16(loops), ticks: 8 * loops, sounding: 3 * loops }
}

test "there's nothing to strike without an hour chime, or if it has no notes" {
  expect hour_strike(face_with([]), 0) is none and hour_strike(face_with([beep(0, 1)]), 0) is none
  silent = face_with([counting(60, []), counting(60, [Note { hertz: 440, ticks: 1 }])])
  expect hour_strike(silent, 60) is none
}

test "the longest hour chime takes twelve days to strike twelve" {
  face = face_with([counting(60, [Note { hertz: 440, ticks: ticks_per_day }])])
  expect hour_strike(face, 0)?.sounding == 12 * ticks_per_day
}

test "a chime runs into the next cued one, which may be tomorrow's" {
  face = face_with([beep(1439, 7), beep(1, 3)])
  (tick, room) = each((0, 960), (959, 1), (960, 1438 * 960), (1439 * 960, 1920))
  start = tick + each(0, 3) * ticks_per_day
  expect not runs_into_cue(face, start, room) and runs_into_cue(face, start, room + 1)
  expect not runs_into_cue(face_with([counting(60, [])]), start, 12 * ticks_per_day)
}

const noon = Cue { first: 720, last: 720 }
const noon_and_next = Cue { first: 720, last: 721, interval: 1 }
const after_noon = Cue { first: 721, last: 721 }
const last_minute = Cue { first: 1439, last: 1439 }

// It has a scene of one pose for each showtime.
fn staging(ticks: Int, showtimes: [Showtime]) -> Face {
  pose = Pose { sprite: 0, x: 0, y: 0, ticks }
  face_with(scenes: showtimes.map(showtime => Scene([Sprite.parse("#")], [pose], showtime)))
}

test "a show has to exit before the next one's tick, and before midnight" {
  expect staging(960, [:featured(noon_and_next)]) fails :shows_overlap(0, 721)
  expect staging(960, [:featured(noon), :featured(after_noon)]) fails :shows_overlap(1, 721)
  expect staging(960, [:featured(after_noon), :featured(noon)]) fails :shows_overlap(0, 721)
  expect staging(960, [:all_day, :featured(last_minute)]) fails :show_reaches_midnight(1, 1439)
  expect staging(each(959, 960), [:featured(noon), :featured(noon)]) fails :shows_overlap(1, 720)

  expect staging(959, [:featured(noon_and_next)]).shows.size == 2
  expect staging(959, [:featured(noon), :featured(after_noon)]).shows.size == 2
  expect staging(959, [:featured(last_minute)]).shows.size == 1
}

test "a show may last nearly all day, but the longest is refused" {
  midnight = Cue { last: 0 }
  expect staging(ticks_per_day - 1, [:featured(midnight)]).shows.size == 1
  endless = Cue { ..midnight, loops: :times(65_535) }
  expect staging(0xffff_ffff, [:featured(endless)]) fails :show_reaches_midnight(0, 0)
}

test "a scene that isn't featured, or that has no loops, may overlap any show" {
  never_plays: Showtime = :featured(Cue { interval: 1, loops: :times(0) })
  face = staging(960, [:cued(noon_and_next), :featured(noon), never_plays, :cued(last_minute)])
  expect face.shows.map(show => Int(show.scene)) == [1]
}

test "a refusal names the scene and the minute" {
  expect "{FaceProblem.shows_overlap(1, 721)}"
    == "scene 1 has a show at 12:01, before the previous show is over"
  expect "{FaceProblem.show_reaches_midnight(0, 1439)}"
    == "scene 0 has a show at 23:59 that isn't over before midnight"
}
