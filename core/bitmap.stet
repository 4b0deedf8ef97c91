// One-bit pictures, stored as rows of 64-bit words.
//
// Pixel x of a row is bit x % 64 of word x / 64, and a set bit is black. The bits past a row's last
// pixel are always 0, so two rows look the same exactly when their words are equal.

// A width or a height in pixels. Rows and columns are numbered in 16 bits.
pub type Extent = Int where 1 <= it <= 65_535

pub data Area { width: Extent, height: Extent }

// The rows or columns from start up to, but not including, end. It's empty unless start < end.
pub data Span { start: Int, end: Int }

pub const empty_span = Span { start: 0, end: 0 }

pub fn Span.is_empty(self) -> Bool { @start >= @end }
pub fn Span.has(self, position: Int) -> Bool { @start <= position < @end }

// The part of the span that's on a screen of this width or height.
pub fn Span.clipped(self, extent: Extent) -> Span {
  Span { start: max(@start, 0), end: min(@end, extent) }
}

// Clipping it would change nothing.
pub spec fn Span.is_within(self, extent: Int) -> Bool { 0 <= @start and @end <= extent }

// How many of the first `extent` rows or columns are in either span.
pub fn count_in_either(first: Span, second: Span, extent: Size) -> Size {
  claim never panics
  claim result <= extent

  both = Span { start: max(first.start, second.start), end: min(first.end, second.end) }
  first.count_below(extent) - both.count_below(extent) + second.count_below(extent)
}

fn Span.count_below(self, extent: Size) -> Size {
  (start, end) = (max(@start, 0), min(@end, extent))
  if start < end { end - start } else { 0 }
}

pub type Bitmap { pub readonly width: Extent, pub readonly height: Extent, words: List<u64> }
  where words.size == words_for(width) * height
  claim every y in 0..@height { ends_at(row_of(@words, @width, y), @width) }

// Whether pixel x is set in a row's words. It isn't if it's outside them.
pub spec fn bit_at(row: [u64], x: Int) -> Bool {
  0 <= x < row.size * 64 and has_bit(row[x / 64], x % 64)
}

// No pixel is set from this column on.
pub spec fn ends_at(row: [u64], width: Int) -> Bool {
  every x in width..row.size * 64 { not bit_at(row, x) }
}

spec fn row_of(words: [u64], width: Extent, y: Int) -> [u64] {
  require 0 <= y, (y + 1) * words_for(width) <= words.size

  words[y * words_for(width)..(y + 1) * words_for(width)]
}

Bitmap is Equal

pub fn words_for(width: Extent) -> Size { (width + 63) / 64 }

pub fn Bitmap.blank(width: Extent, height: Extent) -> Bitmap {
  claim result.width == width and result.height == height
  claim every y in 0..height {
    every x in 0..width { not bit_at(result.row(y), x) }
  }

  Bitmap { width, height, words: List.filled(words_for(width) * height, u64(0)) }
}

pub fn Bitmap.row(self, y: Int) -> [u64] {
  require 0 <= y < @height

  claim result.size == words_for(@width)
  claim ends_at(result, @width)

  stride = words_for(@width)
  @words[y * stride..(y + 1) * stride]
}

pub fn Bitmap.is_black(self, x: Int, y: Int) -> Bool {
  require 0 <= x < @width, 0 <= y < @height

  claim result == bit_at(@row(y), x)

  (@row(y)[x / 64] >> (x % 64)) & 1 == 1
}

pub fn Bitmap.blacken(edit self, x: Int, y: Int) {
  require 0 <= x < @width, 0 <= y < @height

  claim every other in 0..@height { other == y or @row(other) == (old self).row(other) }
  claim every at in 0..@width {
    bit_at(@row(y), at) == (at == x or bit_at((old self).row(y), at))
  }

  @words[y * words_for(@width) + x / 64] |= u64(1) << (x % 64)
}

// Replaces a row, and returns whether that changed it. Bits past the last pixel are ignored.
pub fn Bitmap.store_row(edit self, y: Int, row: [u64]) -> Bool {
  require 0 <= y < @height, row.size == words_for(@width)

  claim every x in 0..@width { bit_at(@row(y), x) == bit_at(row, x) }
  claim every other in 0..@height { other == y or @row(other) == (old self).row(other) }
  claim result == (@row(y) != (old self).row(y))

  edit stored = @words[y * row.size..(y + 1) * row.size]
  last = row.size - 1
  last_word = row[last] & last_word_mask(@width)
  is_changed = store_words(edit stored[..last], row[..last]) | (stored[last] != last_word)
  stored[last] = last_word
  is_changed
}

// Copies words and compares them in the same pass, with no branch on their contents.
fn store_words(edit stored: [u64], fresh: [u64]) -> Bool {
  require stored.size == fresh.size

  claim stored == fresh
  claim result == (old stored != fresh)

  var difference = u64(0)
  for i in 0..fresh.size {
    difference |= stored[i] ^ fresh[i]
    stored[i] = fresh[i]
  }

  difference != 0
}

// The bits of a row's last word that hold pixels.
fn last_word_mask(width: Extent) -> u64 {
  claim every bit in 0..64 { has_bit(result, bit) == (bit <= (width - 1) % 64) }

  u64.max_value() >> (63 - (width - 1) % 64)
}

// A line for each row, with # for black and o for white.
pub fn Bitmap.to_text(self) -> Text {
  var text = ""
  for y in 0..@height {
    for x in 0..@width {
      text.push(if @is_black(x, y) { '#' } else { 'o' })
    }

    text.push('\n')
  }

  text
}

// The picture as a binary PBM file, which most image programs open.
pub fn Bitmap.to_pbm(self) -> List<u8> {
  var file = concat(["P4\n{@width} {@height}\n"])
  for y in 0..@height {
    row = @row(y)
    for byte in 0..(@width + 7) / 8 {
      file.push(u8.wrap(row[byte / 8] >> (byte % 8 * 8)).reverse_bits())
    }
  }

  file
}

// Sets the bits of a span, or clears them.
pub fn fill_span(edit words: [u64], span: Span, is_set: Bool) {
  require span.is_empty() or (0 <= span.start and span.end <= words.size * 64)

  claim every x in 0..words.size * 64 {
    bit_at(words, x) == if span.has(x) { is_set } else { bit_at(old words, x) }
  }

  if span.is_empty() { return }
  first = span.start / 64
  last = (span.end - 1) / 64
  for i in first..=last {
    var mask = u64.max_value()
    if i == first { mask <<%= span.start % 64 }
    if i == last { mask &= u64.max_value() >> (63 - (span.end - 1) % 64) }
    words[i] = if is_set { words[i] | mask } else { words[i] & ~mask }
  }
}
