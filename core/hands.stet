// The hands. Each is a black bar with a white outline, which keeps it readable over any artwork.
// They're drawn a row at a time, by solving for the columns at which the row crosses the bar.
import math { tau }
import ./bitmap { Extent, Span, bit_at, empty_span, fill_span, words_for }
import ./clock { MinuteOfDay }

// Sizes in pixels. The tail is the part on the far side of the pivot.
pub data Hand { length: Extent, width: Extent = 1, tail: u16 = 0 }

// The pivot is the pixel at x and y.
pub data Hands { x: u16, y: u16, hour: Hand, minute: Hand, second: Hand? = none }

// What the hands point at. Without a second, the second hand is off the screen.
pub data Reading { minute: MinuteOfDay, second: Second? = none }

pub type Second = Int where 0 <= it < 60

// The hour hand moves each minute, so it has 720 positions, counted clockwise from 12.
const positions = 720

type Position = Int where 0 <= it < positions

// Directions are fixed-point numbers, in which this stands for 1.
const unit = 1 << 24

const sines: List<i32> = List.filled_by(positions, position => {
  sine = (tau * F64(position) / F64(positions)).sin()
  i32((sine * F64(unit)).round().to_int() else panic("a sine is finite"))
})

// Whether a direction is 1 long, apart from rounding.
fn is_unit(right: i32, down: i32) -> Bool {
  -unit <= right <= unit
    and -unit <= down <= unit
    and (Int(right) * right + Int(down) * down - unit * unit).abs() <= 2 * unit
}

// A hand that's been turned to a position. `right` and `down` are its direction.
type Bar { hand: Hand, right: i32, down: i32 }
  claim is_unit(@right, @down)

// Whether the bar covers a pixel that's counted from the pivot, if it's grown by a margin.
spec fn Bar.covers(self, x: Int, y: Int, margin: Int) -> Bool {
  along = x * @right + y * @down
  across = x * @down - y * @right
  width = (@hand.width + 2 * margin) * unit
  -(@hand.tail + margin) * unit <= along <= (@hand.length + margin) * unit
    and -width <= 2 * across < width
}

proof fn outline_surrounds_bar(bar: Bar, x: Int, y: Int) {
  about bar.covers(x, y, 0)

  claim if bar.covers(x, y, 0) { bar.covers(x, y, 1) }
}

fn Bar.new(hand: Hand, position: Position) -> Bar {
  Bar { hand, right: sines[position], down: -sines[(position + positions / 4) % positions] }
}

// The rows that the bar and its outline may touch.
fn Bar.rows(self, pivot_y: u16) -> Span {
  claim every y in 0..65_536 {
    every x in -65_536..65_536 {
      if @covers(x, y - pivot_y, 1) { result.has(y) }
    }
  }

  tip = (@hand.length + 1) * @down
  tail = -(Int(@hand.tail) + 1) * @down
  side = (@hand.width + 2) * Int(@right).abs() / 2
  prove every y in 0..65_536 {
    every x in -65_536..65_536 {
      if @covers(x, y - pivot_y, 1) {
        min(tip, tail) - side < (y - pivot_y + 1) * unit
          and (y - pivot_y - 1) * unit < max(tip, tail) + side
      }
    }
  } by {
    pixel_is_within_reach(self, x, y - pivot_y, tip, tail, side)
  }

  Span {
    start: pivot_y + (min(tip, tail) - side).floor_div(unit),
    end: pivot_y + (max(tip, tail) + side).ceil_div(unit) + 1,
  }
}

// A pixel's row is made up of how far it is along the bar and how far across, and both are limited.
proof fn pixel_is_within_reach(bar: Bar, x: Int, y: Int, tip: Int, tail: Int, side: Int) {
  require bar.covers(x, y, 1), -65_536 < y < 65_536
  require tip == (bar.hand.length + 1) * bar.down, tail == -(bar.hand.tail + 1) * bar.down
  require side == (bar.hand.width + 2) * Int(bar.right).abs() / 2

  claim min(tip, tail) - side < (y + 1) * unit and (y - 1) * unit < max(tip, tail) + side

  along = x * bar.right + y * bar.down
  across = x * bar.down - y * bar.right
  square = bar.right * bar.right + bar.down * bar.down

  // The square of the direction's length is almost unit * unit, so this is almost y times that.
  prove y * square == along * bar.down - across * bar.right

  // The first term is limited by the bar's ends.
  product_is_between(along, -(bar.hand.tail + 1) * unit, (bar.hand.length + 1) * unit, bar.down)
  prove min(tip, tail) * unit <= along * bar.down <= max(tip, tail) * unit

  // The second is limited by its sides.
  half_width = (bar.hand.width + 2) * (unit / 2)
  product_is_between(across, -half_width, half_width, bar.right)
  prove -(side + 1) * unit <= across * bar.right <= (side + 1) * unit

  // The direction's rounding moves a pixel by less than a row.
  product_is_between(square, unit * unit - 2 * unit, unit * unit + 2 * unit, y)
  prove -131_072 * unit <= y * square - y * unit * unit <= 131_072 * unit
}

proof fn product_is_between(n: Int, low: Int, high: Int, factor: Int) {
  require low <= n <= high

  claim min(low * factor, high * factor) <= n * factor <= max(low * factor, high * factor)
}

// The columns that the bar covers in a row, if it's grown by a margin on every side. Both the row
// and the columns are counted from the pivot.
fn Bar.columns(self, row: Int, margin: Int) -> Span {
  require -65_536 < row < 65_536, 0 <= margin <= 1

  claim every x in -65_536..65_536 { result.has(x) == @covers(x, row, margin) }

  half_width = @hand.width * (unit / 2) + margin * unit
  behind = (Int(@hand.tail) + margin) * unit
  ahead = (@hand.length + margin) * unit
  along = solve(@right, -behind - row * @down, ahead - row * @down)
  across = solve(@down, row * @right - half_width, row * @right + half_width - 1)
  Span { start: max(along.start, across.start), end: min(along.end, across.end) }
}

// The x for which low <= x * slope <= high. With no slope, that's every column or none.
fn solve(slope: Int, low: Int, high: Int) -> Span {
  require slope > Int.min_value(), -(1 << 62) < low < 1 << 62, -(1 << 62) < high < 1 << 62

  claim every x in -65_536..65_536 { result.has(x) == (low <= x * slope <= high) }

  if slope > 0 {
    return Span { start: low.ceil_div(slope), end: high.floor_div(slope) + 1 }
  }

  if slope < 0 {
    return Span { start: (-high).ceil_div(-slope), end: (-low).floor_div(-slope) + 1 }
  }

  if low <= 0 <= high { Span { start: -65_536, end: 65_536 } } else { empty_span }
}

// A bar, and the rows of the screen that it may touch.
type Turned { bar: Bar, rows: Span }

// The hands at one reading, ready to draw.
pub type Dial { x: u16, y: u16, hands: [Turned?; 3] }
  claim every turned in @hands {
    if turned is some(hand) { hand.rows == hand.bar.rows(@y) }
  }

// Whether a pixel of the screen looks black with the hands drawn over it.
pub spec fn Dial.looks_black(self, x: Int, y: Int, over_black: Bool) -> Bool {
  @covers(x, y, 0) or (over_black and not @covers(x, y, 1))
}

spec fn Dial.covers(self, x: Int, y: Int, margin: Int) -> Bool {
  any i in 0..3 {
    @hands[i] is some(hand) and hand.bar.covers(x - @x, y - @y, margin)
  }
}

pub fn Dial.new(hands: Hands, reading: Reading) -> Dial {
  claim never panics
  claim result.x == hands.x and result.y == hands.y

  // No hand is left out or takes another's shape, and there's a second hand only for a second.
  claim result.hands[0]?.bar.hand == hands.hour and result.hands[1]?.bar.hand == hands.minute
  claim result.hands[2]?.bar.hand == if reading.second is none { none } else { hands.second }

  hour = turn(hands.hour, reading.minute % positions, hands.y)
  minute = turn(hands.minute, reading.minute % 60 * 12, hands.y)
  var second: Turned? = none
  if hands.second is some(hand) and reading.second is some(seconds) {
    second = turn(hand, seconds * 12, hands.y)
  }

  Dial { x: hands.x, y: hands.y, hands: [some(hour), some(minute), second] }
}

fn turn(hand: Hand, position: Position, pivot_y: u16) -> Turned {
  bar = Bar(hand, position)
  Turned { bar, rows: bar.rows(pivot_y) }
}

pub spec fn Dial.shares_pivot(self, other: Dial) -> Bool { @x == other.x and @y == other.y }

// Whether the two look the same in row y, over any picture.
pub spec fn Dial.looks_the_same(self, other: Dial, y: Int) -> Bool {
  every x in 0..65_536 {
    every over: Bool { @looks_black(x, y, over) == other.looks_black(x, y, over) }
  }
}

// Spans that cover every row in which two readings of the same hands may look different.
pub fn Dial.differences(self, other: Dial) -> [Span; 6] {
  claim if @shares_pivot(other) {
    every y in 0..65_536 {
      (any rows in result { rows.has(y) }) or @looks_the_same(other, y)
    }
  }

  claim if self == other {
    every rows in result { rows.start == rows.end }
  }

  var spans = [empty_span; 6]
  for i in 0..3 {
    invariant every done in 0..i {
      @hands[done] == other.hands[done]
        or (if @hands[done] is some(hand) { spans[done] == hand.rows }
          and if other.hands[done] is some(hand) { spans[done + 3] == hand.rows })
    }

    if @hands[i] == other.hands[i] { continue }
    if @hands[i] is some(hand) { spans[i] = hand.rows }
    if other.hands[i] is some(hand) { spans[i + 3] = hand.rows }
  }

  spans
}

// Draws over row y of a screen. The outlines all go first, so that no hand rubs out another.
pub fn Dial.draw_row(self, y: Int, width: Extent, edit row: [u64]) {
  require 0 <= y < 65_536, row.size == words_for(width)

  claim every x in 0..width { bit_at(row, x) == @looks_black(x, y, bit_at(old row, x)) }

  @draw_layer(y, width, false, edit row)
  @draw_layer(y, width, true, edit row)
}

// Draws the black bars, or the white ones that are a pixel larger and make their outlines.
inline fn Dial.draw_layer(self, y: Int, width: Extent, is_black: Bool, edit row: [u64]) {
  require 0 <= y < 65_536, row.size == words_for(width)

  claim every x in 0..width {
    bit_at(row, x) == if @covers(x, y, Int(not is_black)) { is_black } else { bit_at(old row, x) }
  }

  margin = Int(not is_black)
  for i, turned in @hands {
    invariant every x in 0..width {
      bit_at(row, x)
        == if any done in 0..i {
          @hands[done] is some(hand) and hand.bar.covers(x - @x, y - @y, margin)
        } {
          is_black
        } else {
          bit_at(old row, x)
        }
    }

    hand = turned else continue
    if not hand.rows.has(y) { continue }
    columns = hand.bar.columns(y - @y, margin)
    on_screen = Span { start: @x + columns.start, end: @x + columns.end }.clipped(width)
    fill_span(edit row, on_screen, is_black)
  }
}
