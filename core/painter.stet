// Keeps a screen up to date, with one frame buffer and one spare row.
//
// Only the rows that a moving hand or figure leaves or enters are drawn. Each is drawn in the spare
// row, compared with the frame buffer a word at a time, and sent if it's different.
import ./bitmap { Bitmap, Extent, Span, fill_span, words_for }
import ./clock { Tick }
import ./face { Face }
import ./hands { Dial, Reading }
import ./scene { Beat, Scene, draw_pose, rows_of_pose }
import ./sprite { row_on_white }

// All that decides a face's picture. The scenes have a tick of their own, which falls behind the
// hands while they're paused.
pub data Showing { reading: Reading, scenes_at: Tick }

pub data Work { rows_drawn: Size, rows_sent: Size }

// Every row that's drawn is tested against every scene, so a pose's rows are looked up just once.
type Placed { beat: Beat, rows: Span = Span { start: 0, end: 0 } }

fn place(scene: Scene, tick: Tick) -> Placed {
  beat = scene.beat_at(tick)
  pose = beat.pose else return Placed { beat }
  Placed { beat, rows: rows_of_pose(scene, pose) }
}

pub type Painter {
  frame: Bitmap,
  spare_row: List<u64>,
  // This is none until the first frame, since nothing is known about the screen before that.
  pub readonly shown: Showing? = none,
  placed: List<Placed>,  // Where each scene is on the screen.
  next_placed: List<Placed>,
  stale_rows: List<u64>,  // A bit for each row of the screen.
}

// A painter has to be given this same face in every call.
pub fn Painter.new(face: Face) -> Painter {
  (width, height) = (face.backdrop.width(), face.backdrop.height())
  placed = face.scenes.map(scene => place(scene, 0))
  Painter {
    frame: Bitmap.blank(width, height),
    spare_row: List.filled(words_for(width), u64(0)),
    placed,
    next_placed: placed,
    stale_rows: List.filled(words_for(height), u64(0)),
  }
}

// The tick from which the scenes on the screen may be out of date, or none if there are no scenes.
pub fn Painter.scenes_valid_until(self) -> Int? {
  @placed.min_by(each => each.beat.until)?.beat.until
}

// Brings the screen up to date, by calling `send` with each row that changes, from the top down.
// If that would take drawing more than max_rows, it leaves the screen alone and returns none.
pub fn Painter.paint(
  edit self,
  face: Face,
  next: Showing,
  max_rows: Size,
  send: fn(Int, [u64]),
) -> Work? {
  claim @shown == if result is none { old @shown } else { some(next) }

  dial = Dial(face.hands, next.reading)
  for i, scene in face.scenes { @next_placed[i] = place(scene, next.scenes_at) }
  rows_drawn = @mark_stale_rows(face, dial)
  if rows_drawn > max_rows { return none }

  var rows_sent: Size = 0
  for i, marks in @stale_rows {
    var left = marks
    while left != 0 {
      y = i * 64 + left.trailing_zeros()
      left &= left - 1
      draw_row(face, dial, @next_placed, y, edit @spare_row)
      if @frame.store_row(y, @spare_row) or @shown is none {
        send(y, @frame.row(y))
        rows_sent += 1
      }
    }
  }

  swap(edit @placed, edit @next_placed)
  @shown = next
  Work { rows_drawn, rows_sent }
}

// Marks the rows that may change in the next frame, and returns how many there are.
fn Painter.mark_stale_rows(edit self, face: Face, dial: Dial) -> Size {
  height = @frame.height
  @stale_rows.fill(0)
  shown = @shown else {
    mark(edit @stale_rows, Span { start: 0, end: height }, height)
    return height
  }

  for rows in Dial(face.hands, shown.reading).differences(dial) {
    mark(edit @stale_rows, rows, height)
  }

  for i, before in @placed {
    after = @next_placed[i]
    if before.beat.pose == after.beat.pose { continue }
    mark(edit @stale_rows, before.rows, height)
    mark(edit @stale_rows, after.rows, height)
  }

  @stale_rows.sum(marks => marks.count_ones())
}

fn mark(edit marks: [u64], rows: Span, height: Extent) {
  fill_span(edit marks, rows.clipped(height), true)
}

fn draw_row(face: Face, dial: Dial, placed: [Placed], y: Int, edit row: [u64]) {
  row.copy_from(row_on_white(face.backdrop, y))
  for i, each in placed {
    if each.rows.has(y) and each.beat.pose is some(pose) {
      draw_pose(face.scenes[i], pose, y, edit row)
    }
  }

  dial.draw_row(y, face.backdrop.width(), edit row)
}
