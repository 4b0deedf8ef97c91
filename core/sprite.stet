// Artwork: one-bit pictures with a mask, which are drawn a row at a time at any position.
import ./bitmap { Bitmap, Extent }

// What's behind a sprite shows through its clear pixels.
pub type Ink = black | white | clear

// The two bitmaps are the same size, and every black pixel is opaque.
pub type Sprite { black: Bitmap, opaque: Bitmap }

Sprite is Equal

pub type ArtProblem =
  | bad_size(width: Size, height: Size)
  | bad_character(line: Int, column: Int)  // These count from 1.
  | wrong_byte_count(expected: Size, found: Size)

ArtProblem is Shown {
  fn text(self) -> Text {
    match self {
      :bad_size(width, height) => "the art is {width} by {height}, but a side has to be 1 to 65535"
      :bad_character(line, column) => "line {line}, column {column} isn't #, o, a dot or a space"
      :wrong_byte_count(expected, found) => "the art needs {expected} bytes, but has {found}"
    }
  }
}

// Makes a sprite by asking for the ink at each x and y.
pub fn Sprite.drawn(width: Extent, height: Extent, ink_at: fn(Int, Int) -> Ink) -> Sprite {
  var black = Bitmap.blank(width, height), opaque = Bitmap.blank(width, height)
  for y in 0..height {
    for x in 0..width {
      ink = ink_at(x, y)
      if ink is :black { black.blacken(x, y) }
      if ink is not :clear { opaque.blacken(x, y) }
    }
  }

  Sprite { black, opaque }
}

// Reads a line for each row, where # is black, o is white, and a dot or a space is clear. The end
// of a short line is clear too.
pub fn Sprite.parse(art: Str) -> Sprite fails ArtProblem {
  lines = art.lines()
  var longest: Size = 0
  for y, line in lines {
    if line.bytes.find_where(c => c is not '#' | 'o' | '.' | ' ') is some(x) {
      fail :bad_character(y + 1, x + 1)
    }

    longest = max(longest, line.size)
  }

  width = Extent.of(longest) else fail :bad_size(longest, lines.size)
  height = Extent.of(lines.size) else fail :bad_size(longest, lines.size)
  Sprite.drawn(width, height, (x, y) => match lines[y].get(x) {
    some('#') => :black
    some('o') => :white
    else => :clear
  })
}

// Reads packed rows, as in the body of a binary PBM file: each row starts a new byte, the highest
// bit is on the left, and 1 is black. A 0 stands for the background.
pub fn Sprite.from_bits(
  width: Extent,
  height: Extent,
  bits: [u8],
  background: Ink = :white,
) -> Sprite fails ArtProblem {
  stride = (width + 7) / 8
  if bits.size != stride * height { fail :wrong_byte_count(stride * height, bits.size) }
  Sprite.drawn(width, height, (x, y) => {
    if (bits[y * stride + x / 8] >> (7 - x % 8)) & 1 == 1 { :black } else { background }
  })
}

pub fn Sprite.width(self) -> Extent { @black.width }
pub fn Sprite.height(self) -> Extent { @black.height }

// Everything outside the sprite is clear.
pub fn Sprite.ink_at(self, x: Int, y: Int) -> Ink {
  if not (0 <= x < @width() and 0 <= y < @height() and @opaque.is_black(x, y)) { return :clear }
  if @black.is_black(x, y) { :black } else { :white }
}

// The same figure, facing the other way.
pub fn Sprite.mirrored(self) -> Sprite {
  Sprite.drawn(@width(), @height(), (x, y) => @ink_at(@width() - 1 - x, y))
}

// Draws the sprite's row y over a row of the screen, starting at column left. It may hang over
// either end.
pub fn draw_row(sprite: Sprite, y: Int, left: i32, edit row: [u64]) {
  black = sprite.black.row(y)
  opaque = sprite.opaque.row(y)
  first = Int(left) >> 6
  shift = Int(left) & 63

  // Each of the sprite's words lands on one word of the row, and may spill into the next.
  for i in max(0, -first - 1)..min(black.size, row.size - first) {
    at = first + i
    if at >= 0 {
      row[at] = (row[at] & ~(opaque[i] <<% shift)) | (black[i] <<% shift)
    }

    if shift > 0 and at + 1 < row.size {
      row[at + 1] = (row[at + 1] & ~(opaque[i] >> (64 - shift))) | (black[i] >> (64 - shift))
    }
  }
}

// The sprite's row y as it looks on white.
pub fn row_on_white(sprite: Sprite, y: Int) -> [u64] { sprite.black.row(y) }
