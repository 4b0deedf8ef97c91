import ./clock { minute_of_day, second_of_minute, ticks_per_day }
import ./cue { Cue }
import ./hands { Hand, Hands }
import ./plain_face { face_of, full_redraw, random_design }
import ./scene { Pose, Scene }
import ./sprite { Sprite }

type Jump = Int where 0 <= it <= 2000
type RowLimit = Int where 0 <= it <= 90
data Step { jump: Jump, has_second: Bool, moves_scenes: Bool, max_rows: RowLimit }

// A figure at the bottom of a tall screen blinks its middle row.
fn blinking_face() -> Face {
  sprites = ["###\n#o#\n###", "###\n###\n###"].map(art => Sprite.parse(art))
  poses = [0, 1].map(sprite => Pose { sprite, x: 0, y: 63, ticks: 4 })
  hands = Hands { x: 4, y: 4, hour: Hand { length: 2 }, minute: Hand { length: 3 } }
  Face(Sprite.drawn(9, 70, (_, _) => :white), hands, [Scene(sprites, poses)])
}

fn rows_sent(edit painter: Painter, face: Face, tick: Tick, max_rows: Size) -> (Work?, List<Int>) {
  var rows = List<Int>()
  next = Showing { reading: Reading { minute: 0 }, scenes_at: tick }
  work = painter.paint(face, next, max_rows, (y, _) => rows.push(y))
  (work, rows)
}

test "only rows that may change are drawn, and only those that do are sent" {
  face = blinking_face()
  var painter = Painter(face)
  expect rows_sent(edit painter, face, 0, 70).0 == Work { rows_drawn: 70, rows_sent: 70 }
  expect rows_sent(edit painter, face, 3, 70).0 == Work { rows_drawn: 0, rows_sent: 0 }
  expect painter.scenes_valid_until() == 4
  expect rows_sent(edit painter, face, 4, 2) == (none, [])
  expect rows_sent(edit painter, face, 4, 3) == (some(Work { rows_drawn: 3, rows_sent: 1 }), [64])
}

test "the pivot has to be on the screen" {
  hands = Hands { x: 1, y: 0, hour: Hand { length: 2 }, minute: Hand { length: 3 } }
  expect Face(Sprite.parse("o\no"), hands) fails :pivot_off_screen
  expect Face(Sprite.parse("oo"), Hands { ..hands, y: 1 }) fails :pivot_off_screen
}

test "sending changed rows leaves the picture of a full redraw" (seed: u16, steps: [Step; 8]) {
  (width, height) = [(70, 12), (9, 70), (64, 9), (131, 5)][seed % 4]
  design = random_design(seed, width, height)
  face = face_of(design)
  var painter = Painter(face), now = ticks_per_day - 2000, scenes_at = now

  // The screen starts with rubbish on it.
  var screen = full_redraw(random_design(seed + 1, width, height), 0, false, 0)
  for step in steps {
    now += step.jump
    if step.moves_scenes { scenes_at = now }
    second = if step.has_second { some(second_of_minute(now)) } else { none }
    next = Showing { reading: Reading { minute: minute_of_day(now), second }, scenes_at }
    (before, is_first) = (screen, painter.shown is none)
    var sent = List<Int>()
    work = painter.paint(face, next, step.max_rows, (y, row) => {
      _ = screen.store_row(y, row)
      sent.push(y)
    })

    done = work else {
      expect sent.is_empty() and step.max_rows < height
      continue
    }

    expect screen == full_redraw(design, now, step.has_second, scenes_at)
    expect sent
      == List.filled_by(height, y => y).filter(y => is_first or screen.row(y) != before.row(y))
    expect done.rows_sent == sent.size and sent.size <= done.rows_drawn <= step.max_rows
  }
}

test "a featured scene is drawn only in the spotlight, and in its own place in the order" (
  seed: u16,
) {
  var design = random_design(seed, 70, 12)
  if design.scripts.is_empty() { return }
  star = seed % design.scripts.size
  design.scripts[star].showtime = :featured(Cue { last: 0, loops: :times(50) })
  face = face_of(design)
  var painter = Painter(face), screen = Bitmap.blank(70, 12)
  for played in 0..50 by 7 {
    spotlight = if played % 3 == 0 { none } else { some(Spotlight { scene: star, played }) }
    next = Showing { reading: Reading { minute: 0 }, scenes_at: 3, spotlight }
    _ = painter.paint(face, next, 12, (y, row) => { _ = screen.store_row(y, row) })
    expect screen == full_redraw(design, played, false, 3, spotlight.map(lit => Int(lit.scene)))
  }
}
