import ./chime { Note }
import ./cue { Cue }
import ./hands { Hand }

fn face_with(take chimes: List<Chime>) -> Face {
  hands = Hands { x: 0, y: 0, hour: Hand { length: 1 }, minute: Hand { length: 1 } }
  Face(Sprite.parse("o"), hands, [], chimes)
}

fn beep(minute: MinuteOfDay, ticks: Int) -> Chime {
  Chime { notes: [Note { hertz: 440, ticks }], cue: Cue { first: minute, last: minute } }
}

test "a face finds each minute's chime, and how much sound is still to come" {
  face = face_with([beep(1439, 7), beep(0, 3)])
  expect strike_at(face, 0)?.chime == 1 and strike_at(face, 1439)?.chime == 0
  expect strike_at(face, 1) is none
  expect [0, 1, 1439, 1440].map(minute => sounding_from(face, minute)) == [10, 7, 7, 0]
}

test "a face whose chimes overlap is refused" {
  expect face_with([beep(60, 961), beep(61, 1)]) fails :chimes_overlap(1, 61)
}
