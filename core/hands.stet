// The hands. Each is a black bar with a white outline, which keeps it readable over any artwork.
// They're drawn a row at a time, by solving for the columns at which the row crosses the bar.
import math { tau }
import ./bitmap { Extent, Span, fill_span }
import ./clock { MinuteOfDay }

// Sizes in pixels. The tail is the part on the far side of the pivot.
pub data Hand { length: Extent, width: Extent = 1, tail: u16 = 0 }

// The pivot is the pixel at x and y.
pub data Hands { x: u16, y: u16, hour: Hand, minute: Hand, second: Hand? = none }

// What the hands point at. Without a second, the second hand is off the screen.
pub data Reading { minute: MinuteOfDay, second: Second? = none }

pub type Second = Int where 0 <= it < 60

// The hour hand moves each minute, so it has 720 positions, counted clockwise from 12.
const positions = 720

// Directions are fixed-point numbers, in which this stands for 1.
const unit = 1 << 24

const sines: List<i32> = List.filled_by(positions, position => {
  sine = (tau * F64(position) / F64(positions)).sin()
  i32((sine * F64(unit)).round().to_int() else panic("a sine is finite"))
})

// A hand that's been turned to a position. `right` and `down` are its direction.
type Bar { hand: Hand, right: i32, down: i32 }

fn Bar.new(hand: Hand, position: Int) -> Bar {
  Bar { hand, right: sines[position], down: -sines[(position + positions / 4) % positions] }
}

// The rows that the bar and its outline may touch.
fn Bar.rows(self, pivot_y: u16) -> Span {
  tip = (@hand.length + 1) * @down
  tail = -(Int(@hand.tail) + 1) * @down
  side = (@hand.width + 2) * Int(@right).abs() / 2
  Span {
    start: pivot_y + (min(tip, tail) - side).floor_div(unit),
    end: pivot_y + (max(tip, tail) + side).ceil_div(unit) + 1,
  }
}

// The columns that the bar covers in a row, if it's grown by a margin on every side. Both the row
// and the columns are counted from the pivot.
fn Bar.columns(self, row: Int, margin: Int) -> Span {
  half_width = @hand.width * (unit / 2) + margin * unit
  behind = (Int(@hand.tail) + margin) * unit
  ahead = (@hand.length + margin) * unit
  along = solve(@right, -behind - row * @down, ahead - row * @down)
  across = solve(@down, row * @right - half_width, row * @right + half_width - 1)
  Span { start: max(along.start, across.start), end: min(along.end, across.end) }
}

// The x for which low <= x * slope <= high. With no slope, that's every column or none.
fn solve(slope: Int, low: Int, high: Int) -> Span {
  if slope > 0 {
    return Span { start: low.ceil_div(slope), end: high.floor_div(slope) + 1 }
  }

  if slope < 0 {
    return Span { start: (-high).ceil_div(-slope), end: (-low).floor_div(-slope) + 1 }
  }

  if low <= 0 <= high { Span { start: -65_536, end: 65_536 } } else { Span { start: 0, end: 0 } }
}

// A bar, and the rows of the screen that it may touch.
type Turned { bar: Bar, rows: Span }

// The hands at one reading, ready to draw.
pub type Dial { x: u16, y: u16, hands: [Turned?; 3] }

pub fn Dial.new(hands: Hands, reading: Reading) -> Dial {
  hour = turn(hands.hour, reading.minute % positions, hands.y)
  minute = turn(hands.minute, reading.minute % 60 * 12, hands.y)
  var second: Turned? = none
  if hands.second is some(hand) and reading.second is some(seconds) {
    second = turn(hand, seconds * 12, hands.y)
  }

  Dial { x: hands.x, y: hands.y, hands: [some(hour), some(minute), second] }
}

fn turn(hand: Hand, position: Int, pivot_y: u16) -> Turned {
  bar = Bar(hand, position)
  Turned { bar, rows: bar.rows(pivot_y) }
}

// Visits spans that cover every row in which the two dials may look different.
pub fn Dial.each_difference(self, other: Dial, visit: fn(Span)) {
  for i in 0..3 {
    if @hands[i] == other.hands[i] { continue }
    if @hands[i] is some(hand) { visit(hand.rows) }
    if other.hands[i] is some(hand) { visit(hand.rows) }
  }
}

// Draws over row y of a screen. The outlines all go first, so that no hand rubs out another.
pub fn Dial.draw_row(self, y: Int, width: Extent, edit row: [u64]) {
  for is_black in [false, true] {
    for turned in @hands {
      hand = turned else continue
      if not hand.rows.has(y) { continue }
      columns = hand.bar.columns(y - @y, if is_black { 0 } else { 1 })
      on_screen = Span { start: @x + columns.start, end: @x + columns.end }.clipped(width)
      fill_span(edit row, on_screen, is_black)
    }
  }
}
