// All that a designer makes for one watch.
import ./chime { Chime, Strike, timetable }
import ./clock { MinuteOfDay }
import ./hands { Hands }
import ./scene { Scene }
import ./sprite { Sprite }

// The backdrop is the size of the screen, and is white where it's clear. The scenes are drawn over
// it in order, and the hands over them all.
pub type Face {
  pub readonly backdrop: Sprite,
  pub readonly hands: Hands,
  pub readonly scenes: List<Scene>,
  pub readonly chimes: List<Chime>,
  strikes: List<Strike>,
}

pub type FaceProblem =
  | pivot_off_screen  // The hands would be out of sight for part of each hour.
  // There's one buzzer, and the chime at this index would start while it's in use.
  | chimes_overlap(chime: Size, minute: MinuteOfDay)

FaceProblem is Shown {
  fn text(self) -> Text {
    match self {
      :pivot_off_screen => "the hands' pivot is outside the backdrop"
      :chimes_overlap(chime, minute) => {
        "chime {chime} is due at {minute / 60}:{(minute % 60).zero_pad(2)}, while a chime is playing"
      }
    }
  }
}

pub fn Face.new(
  take backdrop: Sprite,
  hands: Hands,
  take scenes: List<Scene> = [],
  take chimes: List<Chime> = [],
) -> Face fails FaceProblem {
  if hands.x >= backdrop.width() or hands.y >= backdrop.height() { fail :pivot_off_screen }
  strikes = timetable(chimes) catch overlap { fail :chimes_overlap(overlap.chime, overlap.minute) }
  Face { backdrop, hands, scenes, chimes, strikes }
}

// The performances of chimes that start in this minute of the day or later.
pub fn strikes_from(face: Face, minute: Int) -> [Strike] {
  face.strikes[face.strikes.partition_point(strike => strike.minute < minute)..]
}
