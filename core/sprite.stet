// Artwork: one-bit pictures with a mask, which are drawn a row at a time at any position.
import ./bitmap { Area, Bitmap, Extent, bit_at, words_for }

// What's behind a sprite shows through its clear pixels.
pub type Ink = black | white | clear

pub type Sprite { black: Bitmap, opaque: Bitmap }
  where black.width == opaque.width and black.height == opaque.height
  claim is_within(@black, @opaque)

// Every pixel that's set in the first is set in the second.
spec fn is_within(inner: Bitmap, outer: Bitmap) -> Bool {
  every y in 0..min(inner.height, outer.height) {
    every x in 0..inner.width {
      if bit_at(inner.row(y), x) { bit_at(outer.row(y), x) }
    }
  }
}

// Whether the sprite's pixel at x and y looks black, over a pixel that's black or isn't.
pub spec fn looks_black(sprite: Sprite, x: Int, y: Int, over_black: Bool) -> Bool {
  is_opaque = 0 <= y < sprite.height() and bit_at(sprite.opaque.row(y), x)
  if is_opaque { bit_at(sprite.black.row(y), x) } else { over_black }
}

Sprite is Equal

pub type ArtProblem =
  | bad_size(width: Size, height: Size)
  | bad_character(line: Int, column: Int)  // These count from 1.
  | wrong_byte_count(expected: Size, found: Size)

ArtProblem is Shown {
  fn text(self) -> Text {
    match self {
      :bad_size(width, height) => "the art is {width} by {height}, but a side has to be 1 to 65535"
      :bad_character(line, column) => "line {line}, column {column} isn't #, o, a dot or a space"
      :wrong_byte_count(expected, found) => "the art needs {expected} bytes, but has {found}"
    }
  }
}

// Makes a sprite by asking for the ink at each x and y.
pub inline fn Sprite.drawn(width: Extent, height: Extent, ink_at: fn(Int, Int) -> Ink) -> Sprite {
  var black = Bitmap.blank(width, height), opaque = Bitmap.blank(width, height)
  for y in 0..height {
    for x in 0..width {
      ink = ink_at(x, y)
      if ink is :black { black.blacken(x, y) }
      if ink is not :clear { opaque.blacken(x, y) }
    }
  }

  Sprite { black, opaque }
}

// Reads a line for each row, where # is black, o is white, and a dot or a space is clear. The end
// of a short line is clear too.
pub fn Sprite.parse(art: Str) -> Sprite fails ArtProblem {
  lines = art.lines()
  var longest: Size = 0
  for y, line in lines {
    if line.bytes.find_where(c => c is not '#' | 'o' | '.' | ' ') is some(x) {
      fail :bad_character(y + 1, x + 1)
    }

    longest = max(longest, line.size)
  }

  width = Extent.of(longest) else fail :bad_size(longest, lines.size)
  height = Extent.of(lines.size) else fail :bad_size(longest, lines.size)
  Sprite.drawn(width, height, (x, y) => match lines[y].get(x) {
    some('#') => :black
    some('o') => :white
    else => :clear
  })
}

// Reads packed rows, as in the body of a binary PBM file: each row starts a new byte, the highest
// bit is on the left, and 1 is black. A 0 stands for the background.
pub fn Sprite.from_bits(
  width: Extent,
  height: Extent,
  bits: [u8],
  background: Ink = :white,
) -> Sprite fails ArtProblem {
  stride = (width + 7) / 8
  if bits.size != stride * height { fail :wrong_byte_count(stride * height, bits.size) }
  Sprite.drawn(width, height, (x, y) => {
    if (bits[y * stride + x / 8] >> (7 - x % 8)) & 1 == 1 { :black } else { background }
  })
}

pub fn Sprite.width(self) -> Extent { @black.width }
pub fn Sprite.height(self) -> Extent { @black.height }
internal fn Sprite.area(self) -> Area { Area { width: @width(), height: @height() } }

// Everything outside the sprite is clear.
pub fn Sprite.ink_at(self, x: Int, y: Int) -> Ink {
  claim looks_black(self, x, y, false) == (result is :black)
  claim looks_black(self, x, y, true) == (result is not :white)

  if not (0 <= x < @width() and 0 <= y < @height() and @opaque.is_black(x, y)) { return :clear }
  if @black.is_black(x, y) { :black } else { :white }
}

// The same figure, facing the other way.
pub fn Sprite.mirrored(self) -> Sprite {
  Sprite.drawn(@width(), @height(), (x, y) => @ink_at(@width() - 1 - x, y))
}

// Draws the sprite's row y over a row of the screen, starting at column left. It may hang over
// either end.
pub fn draw_row(sprite: Sprite, y: Int, left: i32, edit row: [u64]) {
  require 0 <= y < sprite.height()

  claim every x in 0..row.size * 64 {
    bit_at(row, x) == looks_black(sprite, x - left, y, bit_at(old row, x))
  }

  black = sprite.black.row(y)
  opaque = sprite.opaque.row(y)
  first = Int(left) >> 6
  shift = Int(left) & 63

  // Each of the sprite's words lands on one word of the row, and may spill into the next.
  for i in max(0, -first - 1)..min(black.size, row.size - first) {
    invariant every x in 0..row.size * 64 {
      bit_at(row, x)
        == if x - left < 64 * i and bit_at(opaque, x - left) {
          bit_at(black, x - left)
        } else {
          bit_at(old row, x)
        }
    }

    draw_word(black[i], opaque[i], first + i, shift, edit row)
  }
}

// Draws a word of a sprite over the row's word `at` from its bit `shift`, and spills into the next.
inline fn draw_word(black: u64, opaque: u64, at: Int, shift: Int, edit row: [u64]) {
  require -1 <= at < row.size, 0 <= shift < 64
  proved require every bit in 0..64 {
    if has_bit(black, bit) { has_bit(opaque, bit) }
  }

  claim every x in 0..row.size * 64 {
    bit_at(row, x)
      == if has_bit(opaque, x - 64 * at - shift) {
        has_bit(black, x - 64 * at - shift)
      } else {
        bit_at(old row, x)
      }
  }

  if at >= 0 {
    row[at] = overlay(row[at], opaque <<% shift, black <<% shift)
  }

  if shift > 0 and at + 1 < row.size {
    row[at + 1] = overlay(row[at + 1], opaque >> (64 - shift), black >> (64 - shift))
  }
}

fn overlay(word: u64, opaque: u64, black: u64) -> u64 { (word & ~opaque) | black }

// The sprite's row y as it looks on white.
pub fn row_on_white(sprite: Sprite, y: Int) -> [u64] {
  require 0 <= y < sprite.height()

  claim result.size == words_for(sprite.width())
  claim every x in 0..sprite.width() { bit_at(result, x) == looks_black(sprite, x, y, false) }

  sprite.black.row(y)
}
