// All that a designer makes for one watch.
import ./hands { Hands }
import ./scene { Scene }
import ./sprite { Sprite }

// The backdrop is the size of the screen, and is white where it's clear. The scenes are drawn over
// it in order, and the hands over them all.
pub type Face {
  pub readonly backdrop: Sprite,
  pub readonly hands: Hands,
  pub readonly scenes: List<Scene>,
}

pub type FaceProblem =
  | pivot_off_screen  // The hands would be out of sight for part of each hour.

FaceProblem is Shown {
  fn text(self) -> Text {
    match self {
      :pivot_off_screen => "the hands' pivot is outside the backdrop"
    }
  }
}

pub fn Face.new(take backdrop: Sprite, hands: Hands, take scenes: List<Scene> = []) -> Face
    fails FaceProblem {
  if hands.x >= backdrop.width() or hands.y >= backdrop.height() { fail :pivot_off_screen }
  Face { backdrop, hands, scenes }
}
