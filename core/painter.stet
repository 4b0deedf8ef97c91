// Keeps a screen up to date, with one frame buffer and one spare row.
//
// Only the rows that a moving hand or figure leaves or enters are drawn. Each is drawn in the spare
// row, compared with the frame buffer a word at a time, and sent if it's different.
import ./bitmap {
  Area, Bitmap, Extent, Span, bit_at, count_in_either, empty_span, ends_at, fill_span, words_for,
}
import ./clock { Tick }
import ./face { Face }
import ./hands { Dial, Reading }
import ./scene { Beat, Scene, draw_pose, pose_looks_black, rows_of_pose }
import ./sprite { looks_black, row_on_white }

// All that decides a face's picture. The scenes have a tick of their own, which falls behind the
// hands while they're paused.
pub data Showing { reading: Reading, scenes_at: Tick, spotlight: Spotlight? = none }

// The one featured scene that's on the stage, and how many ticks into its show it was drawn.
pub data Spotlight { scene: Size, played: Size }

// The rows that the scene in the spotlight covers.
pub spec fn rows_lit(face: Face, spotlight: Spotlight?) -> Span {
  if spotlight is some(lit) and face.scenes.get(lit.scene) is some(scene) {
    rows_of_pose(scene, scene.pose_after(lit.played).0, face.backdrop.area())
  } else {
    empty_span
  }
}

// The two pictures differ in nothing but the spotlight.
pub spec fn Showing.has_same_setting(self, other: Showing) -> Bool {
  @reading == other.reading and @scenes_at == other.scenes_at
}

// How many of the screen's rows the spotlight's sprite covers in either picture.
pub spec fn count_lit(face: Face, before: Showing, after: Showing) -> Int {
  count_in_either(
    rows_lit(face, before.spotlight),
    rows_lit(face, after.spotlight),
    face.backdrop.height(),
  )
}

const end_of_time = 1 << 56

// What the scene at this index is doing in a picture. A featured one never falls out of date, since
// no frame of animation would move it.
fn Showing.beat_of(self, scene: Scene, index: Size) -> Beat {
  // The claims about the picture rest on this, so it has its own.
  spec is_featured = scene.featured_cue() is not none

  claim is_featured or result == scene.beat_at(@scenes_at)
  claim if is_featured { (result.pose is not none) == (@spotlight?.scene == index) }
  claim if is_featured and result.pose is some(pose) and @spotlight is some(lit) {
    pose == scene.pose_after(lit.played).0
  }

  if scene.featured_cue() is none { return scene.beat_at(@scenes_at) }
  if @spotlight is some(lit) and lit.scene == index {
    Beat { pose: scene.pose_after(lit.played).0, until: end_of_time }
  } else {
    Beat { pose: none, until: end_of_time }
  }
}

// Whether a row is what a full redraw gives: the backdrop, each scene in turn, and then the hands.
pub spec fn is_redrawn(row: [u64], face: Face, showing: Showing, y: Int) -> Bool {
  every x in 0..face.backdrop.width() {
    behind = scenery(face, showing, face.scenes.size, x, y)
    bit_at(row, x) == Dial(face.hands, showing.reading).looks_black(x, y, behind)
  }
}

// Whether a pixel is black once the first `count` scenes have been drawn over the backdrop.
spec fn scenery(face: Face, showing: Showing, count: Int, x: Int, y: Int) -> Bool {
  require 0 <= count <= face.scenes.size

  if count == 0 { return looks_black(face.backdrop, x, y, false) }
  behind = scenery(face, showing, count - 1, x, y)
  pose = showing.beat_of(face.scenes[count - 1], count - 1).pose else return behind
  pose_looks_black(face.scenes[count - 1], pose, x, y, behind)
}

pub data Work { rows_drawn: Size, rows_sent: Size }

// Every row that's drawn is tested against every scene, so a pose's rows are looked up just once.
type Placed { beat: Beat, rows: Span = empty_span }

spec fn is_placed(
  placed: Placed,
  scene: Scene,
  index: Size,
  showing: Showing,
  screen: Area,
) -> Bool {
  placed.beat == showing.beat_of(scene, index)
    and if placed.beat.pose is some(pose) {
      placed.rows == rows_of_pose(scene, pose, screen)
    } else {
      placed.rows == empty_span
    }
}

spec fn are_placed(placed: [Placed], face: Face, showing: Showing) -> Bool {
  placed.size == face.scenes.size and every i in 0..placed.size {
    is_placed(placed[i], face.scenes[i], i, showing, face.backdrop.area())
  }
}

fn place(scene: Scene, index: Size, showing: Showing, screen: Area) -> Placed {
  claim is_placed(result, scene, index, showing, screen)

  beat = showing.beat_of(scene, index)
  pose = beat.pose else return Placed { beat }
  Placed { beat, rows: rows_of_pose(scene, pose, screen) }
}

fn place_scenes(edit placed: [Placed], face: Face, showing: Showing) {
  proved require placed.size == face.scenes.size

  claim are_placed(placed, face, showing)

  for i, scene in face.scenes { placed[i] = place(scene, i, showing, face.backdrop.area()) }
}

// What a screen that remembers its pixels holds. It's only for proofs, and takes no memory. A row
// is empty until it's first sent.
type Screen { rows: ProofOnly<List<List<u64>>> }

// Every row goes out through here.
inline fn Screen.receive(edit self, y: Int, words: [u64], send: fn(Int, [u64])) {
  // A row that the screen already has is never sent.
  proved require 0 <= y < @rows.size, @rows[y] != words

  claim @rows == (old @rows).with_item_at(y, words)

  send(y, words)
  @rows = proof_only(@rows.with_item_at(y, words))
}

pub type Painter {
  screen: Screen,
  frame: Bitmap,
  spare_row: List<u64>,
  // This is none until the first frame, since nothing is known about the screen before that.
  pub readonly shown: Showing? = none,
  placed: List<Placed>,  // Where each scene is on the screen.
  next_placed: List<Placed>,
  stale_rows: List<u64>,  // A bit for each row of the screen.
}

// The rows that have been sent add up to a full redraw of what's shown.
pub spec fn Painter.has_sent(self, face: Face, showing: Showing) -> Bool {
  @screen.rows.size == face.backdrop.height()
    and every y in 0..face.backdrop.height() { is_redrawn(@screen.rows[y], face, showing, y) }
}

// What's true between one frame and the next.
pub spec fn Painter.is_painting(self, face: Face) -> Bool {
  @fits(face)
    and (every y in 0..@frame.height { @is_waiting(y) })
    and if @shown is some(shown) { @has_sent(face, shown) and are_placed(@placed, face, shown) }
}

spec fn Painter.fits(self, face: Face) -> Bool {
  @frame.width == face.backdrop.width()
    and @frame.height == face.backdrop.height()
    and @screen.rows.size == @frame.height
    and @spare_row.size == words_for(@frame.width)
    and @stale_rows.size == words_for(@frame.height)
    and @placed.size == face.scenes.size
    and @next_placed.size == face.scenes.size
}

spec fn Painter.is_ready_for(self, face: Face, dial: Dial, next: Showing) -> Bool {
  dial == Dial(face.hands, next.reading) and are_placed(@next_placed, face, next)
}

// The screen's row is as the last frame left it.
spec fn Painter.is_waiting(self, y: Int) -> Bool {
  require 0 <= y < @frame.height, y < @screen.rows.size

  if @shown is none { @screen.rows[y].is_empty() } else { @screen.rows[y] == @frame.row(y) }
}

spec fn Painter.is_up_to_date(self, face: Face, next: Showing, y: Int) -> Bool {
  require 0 <= y < @frame.height, y < @screen.rows.size

  @screen.rows[y] == @frame.row(y) and is_redrawn(@frame.row(y), face, next, y)
}

// A painter has to be given this same face in every call.
pub fn Painter.new(face: Face) -> Painter {
  claim result.is_painting(face) and result.shown is none

  (width, height) = (face.backdrop.width(), face.backdrop.height())
  placed = List.filled(face.scenes.size, Placed { beat: Beat { pose: none, until: 0 } })
  Painter {
    screen: Screen { rows: proof_only(range_list(0, height).map(_ => List<u64>())) },
    frame: Bitmap.blank(width, height),
    spare_row: List.filled(words_for(width), u64(0)),
    placed,
    next_placed: placed,
    stale_rows: List.filled(words_for(height), u64(0)),
  }
}

// The tick from which the scenes on the screen may be out of date, or none if there are no scenes.
pub fn Painter.scenes_valid_until(self) -> Size? {
  @placed.min_by(each => each.beat.until)?.beat.until
}

// Brings the screen up to date, by calling `send` with each row that changes, from the top down.
// If that would take drawing more than max_rows, it leaves the screen alone and returns none.
internal fn Painter.paint(
  edit self,
  face: Face,
  next: Showing,
  max_rows: Size,
  send: fn(Int, [u64]),
) -> Work? {
  proved require @is_painting(face)

  claim @shown == if result is none { old @shown } else { some(next) }
  claim @is_painting(face)
  claim if result is some(work) {
    work.rows_sent <= work.rows_drawn <= min(max_rows, face.backdrop.height())
  } else {
    max_rows < face.backdrop.height() and @screen.rows == old @screen.rows
  }

  // So a show's frame never costs more than its price.
  claim if result is some(work) and old @shown is some(before) and before.has_same_setting(next) {
    work.rows_drawn <= count_lit(face, before, next)
  }

  dial = Dial(face.hands, next.reading)
  place_scenes(edit @next_placed, face, next)
  @mark_stale_rows(face, dial, next)
  rows_drawn = count_marks(@stale_rows, @frame.height)
  if rows_drawn > max_rows { return none }

  rows_sent = @repaint_stale_rows(face, dial, next, send)
  swap(edit @placed, edit @next_placed)
  @shown = next
  Work { rows_drawn, rows_sent }
}

// Marks the rows that may change in the next frame.
fn Painter.mark_stale_rows(edit self, face: Face, dial: Dial, next: Showing) {
  proved require @is_painting(face), @is_ready_for(face, dial, next)

  claim @stale_rows.size == old @stale_rows.size and ends_at(@stale_rows, @frame.height)
  claim every y in 0..@frame.height {
    bit_at(@stale_rows, y) or (@shown is not none and is_redrawn(@frame.row(y), face, next, y))
  }

  claim if @shown is some(before) and before.has_same_setting(next) {
    ones(@stale_rows) <= count_lit(face, before, next)
  }

  height = @frame.height
  @stale_rows.fill(0)
  shown = @shown else {
    fill_span(edit @stale_rows, Span { start: 0, end: height }, true)
    return
  }

  mark_hands(edit @stale_rows, Dial(face.hands, shown.reading), dial, height)
  mark_scenes(edit @stale_rows, @placed, @next_placed, height)
  prove if shown.has_same_setting(next) { ones(@stale_rows) <= count_lit(face, shown, next) } by {
    ones_fit_in_either(
      @stale_rows,
      rows_lit(face, shown.spotlight),
      rows_lit(face, next.spotlight),
      height,
      @stale_rows.size,
    )
  }

  prove every y in 0..height {
    if not bit_at(@stale_rows, y) { is_redrawn(@frame.row(y), face, next, y) }
  } by {
    prove is_redrawn(@frame.row(y), face, shown, y)
    prove every x in 0..face.backdrop.width() {
      scenery(face, shown, face.scenes.size, x, y) == scenery(face, next, face.scenes.size, x, y)
    } by {
      scenery_is_kept(face, @placed, @next_placed, shown, next, face.scenes.size, x, y)
    }
  }
}

fn mark_hands(edit marks: [u64], before: Dial, after: Dial, height: Extent) {
  proved require marks.size == words_for(height), ends_at(marks, height), before.shares_pivot(after)

  claim ends_at(marks, height)
  claim every y in 0..height { bit_at(marks, y) or before.looks_the_same(after, y) }
  claim if before == after {
    every y in 0..height { bit_at(marks, y) == bit_at(old marks, y) }
  }

  spans = before.differences(after)
  for i, rows in spans {
    invariant every y in 0..height {
      bit_at(marks, y) or every done in 0..i { not spans[done].has(y) }
    }

    // The hands may run off the screen.
    fill_span(edit marks, rows.clipped(height), true)
  }
}

// A scene leaves a row as it was if its pose is the same, or if neither pose reaches the row.
spec fn leaves_row(before: Placed, after: Placed, y: Int) -> Bool {
  before.beat.pose == after.beat.pose or not (before.rows.has(y) or after.rows.has(y))
}

fn mark_scenes(edit marks: [u64], before: [Placed], after: [Placed], height: Extent) {
  proved require marks.size == words_for(height), ends_at(marks, height), before.size == after.size
  proved require every i in 0..before.size {
    before[i].rows.is_within(height) and after[i].rows.is_within(height)
  }

  claim ends_at(marks, height)
  claim every y in 0..height {
    bit_at(marks, y)
      or (not bit_at(old marks, y)
        and every i in 0..before.size { leaves_row(before[i], after[i], y) })
  }

  claim every y in 0..height {
    if bit_at(marks, y) {
      bit_at(old marks, y) or any i in 0..before.size { not leaves_row(before[i], after[i], y) }
    }
  }

  for i in 0..before.size {
    if before[i].beat.pose == after[i].beat.pose { continue }
    fill_span(edit marks, before[i].rows, true)
    fill_span(edit marks, after[i].rows, true)
  }
}

proof fn scenery_is_kept(
  face: Face,
  before: [Placed],
  after: [Placed],
  from: Showing,
  to: Showing,
  count: Int,
  x: Int,
  y: Int,
) {
  require are_placed(before, face, from),
    are_placed(after, face, to),
    0 <= count <= face.scenes.size
  require 0 <= x < face.backdrop.width(), 0 <= y < face.backdrop.height()
  require every i in 0..before.size { leaves_row(before[i], after[i], y) }

  claim scenery(face, from, count, x, y) == scenery(face, to, count, x, y)

  if count > 0 {
    scenery_is_kept(face, before, after, from, to, count - 1, x, y)
  }
}

spec fn ones(words: [u64]) -> Int { words.sum(word => word.count_ones()) }

fn count_marks(marks: [u64], height: Extent) -> Size {
  proved require marks.size == words_for(height), ends_at(marks, height)

  claim result == ones(marks) and result <= height

  spec last = marks.size - 1

  proof ones_fit_below(marks[last], height - 64 * last)
  marks.sum(word => word.count_ones())
}

proof fn ones_fit_below(word: u64, limit: Int) {
  require 0 <= limit <= 64, every bit in 0..64 { bit < limit or not has_bit(word, bit) }

  claim word.count_ones() <= limit
}

// If only the rows of two spans are marked, the first `count` words have no more marks than that.
proof fn ones_fit_in_either(marks: [u64], first: Span, second: Span, height: Extent, count: Int) {
  require 0 <= count <= marks.size, marks.size == words_for(height)
  require every y in 0..marks.size * 64 {
    if bit_at(marks, y) { y < height and (first.has(y) or second.has(y)) }
  }

  claim ones(marks[..count]) <= count_in_either(first, second, min(count * 64, height))

  if count > 0 {
    ones_fit_in_either(marks, first, second, height, count - 1)
    word_fits_in_either(marks[count - 1], first, second, count * 64 - 64, min(count * 64, height))
  }
}

// The word's lowest bit is for the row `from`.
proof fn word_fits_in_either(word: u64, first: Span, second: Span, from: Size, until: Size) {
  require from <= until
  require every bit in 0..64 {
    if has_bit(word, bit) {
      from + bit < until and (first.has(from + bit) or second.has(from + bit))
    }
  }

  decreases until - from

  claim word.count_ones()
    <= count_in_either(first, second, until) - count_in_either(first, second, from)

  if from < until {
    prove word.count_ones() == (word >> 1).count_ones() + Int(has_bit(word, 0))
    word_fits_in_either(word >> 1, first, second, from + 1, until)
  }
}

// Returns how many of them were sent.
fn Painter.repaint_stale_rows(
  edit self,
  face: Face,
  dial: Dial,
  next: Showing,
  send: fn(Int, [u64]),
) -> Size {
  proved require @fits(face), @is_ready_for(face, dial, next), ends_at(@stale_rows, @frame.height)
  proved require every y in 0..@frame.height {
    if bit_at(@stale_rows, y) { @is_waiting(y) } else { @is_up_to_date(face, next, y) }
  }

  claim @fits(face) and result <= ones(@stale_rows)
  claim every y in 0..@frame.height { @is_up_to_date(face, next, y) }

  var rows_sent: Size = 0
  for i in 0..@stale_rows.size {
    invariant @fits(face) and rows_sent <= ones(@stale_rows[..i])

    // The marked rows in this word and the later ones are all that's left to do.
    invariant every y in 0..@frame.height {
      if y >= i * 64 and bit_at(@stale_rows, y) {
        @is_waiting(y)
      } else {
        @is_up_to_date(face, next, y)
      }
    }

    var left = @stale_rows[i]
    while left != 0 {
      decreases left
      invariant rows_sent + left.count_ones() <= i * 64 + 64
      invariant @fits(face) and rows_sent + left.count_ones() <= ones(@stale_rows[..i + 1])
      invariant every bit in 0..64 {
        if has_bit(left, bit) { i * 64 + bit < @frame.height }
      }

      invariant every y in 0..@frame.height {
        if has_bit(left, y - i * 64) or (y >= i * 64 + 64 and bit_at(@stale_rows, y)) {
          @is_waiting(y)
        } else {
          @is_up_to_date(face, next, y)
        }
      }

      y = i * 64 + take_lowest_bit(edit left)
      if @repaint_row(face, dial, next, y, send) { rows_sent += 1 }
    }
  }

  rows_sent
}

// Clears the lowest bit that's set, and returns its position.
inline fn take_lowest_bit(edit word: u64) -> Int {
  require word != 0

  claim has_bit(old word, result) and word < old word
  claim every bit in 0..64 {
    has_bit(word, bit) == (has_bit(old word, bit) and bit != result)
  }

  claim word.count_ones() == (old word).count_ones() - 1

  bit = word.trailing_zeros()
  word &= word - 1
  bit
}

// Returns whether it had to be sent.
inline fn Painter.repaint_row(
  edit self,
  face: Face,
  dial: Dial,
  next: Showing,
  y: Int,
  send: fn(Int, [u64]),
) -> Bool {
  proved require @fits(face),
    @is_ready_for(face, dial, next),
    0 <= y < @frame.height,
    @is_waiting(y)

  claim @fits(face) and @is_up_to_date(face, next, y)
  claim every other in 0..@frame.height {
    other == y
      or (@frame.row(other) == (old @frame).row(other)
        and @screen.rows[other] == old @screen.rows[other])
  }

  draw_row(face, dial, @next_placed, next, y, edit @spare_row)
  must_send = store_row(edit @frame, y, @spare_row) or @shown is none
  if must_send { @screen.receive(y, stored_row(@frame, y), send) }
  must_send
}

// A function that takes a caller's closure can't use claims to rule out a panic, so it leaves its
// indexing and arithmetic to small helpers like these.
fn store_row(edit frame: Bitmap, y: Int, row: [u64]) -> Bool {
  proved require 0 <= y < frame.height, row.size == words_for(frame.width)

  frame.store_row(y, row)
}

fn stored_row(frame: Bitmap, y: Int) -> [u64] {
  proved require 0 <= y < frame.height

  frame.row(y)
}

fn draw_row(face: Face, dial: Dial, placed: [Placed], next: Showing, y: Int, edit row: [u64]) {
  proved require 0 <= y < face.backdrop.height(), row.size == words_for(face.backdrop.width())
  proved require dial == Dial(face.hands, next.reading), are_placed(placed, face, next)

  claim is_redrawn(row, face, next, y)

  row.copy_from(row_on_white(face.backdrop, y))
  for i, each in placed {
    invariant every x in 0..face.backdrop.width() { bit_at(row, x) == scenery(face, next, i, x, y) }

    if each.rows.has(y) and each.beat.pose is some(pose) {
      draw_pose(face.scenes[i], pose, y, edit row)
    }
  }

  dial.draw_row(y, face.backdrop.width(), edit row)
}
