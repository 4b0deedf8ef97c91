type Width = Int where 1 <= it <= 200
type Column = Int where 0 <= it <= 192

test "a picture as text and as a PBM file" {
  var picture = Bitmap.blank(10, 2)
  picture.blacken(0, 0)
  picture.blacken(9, 1)
  expect picture.to_text() == "#ooooooooo\nooooooooo#\n"
  expect picture.to_pbm() == concat(["P4\n10 2\n", [u8(0x80), 0, 0, 0x40]])
}

test "a change to any one pixel is found, and only once" {
  width = each(1, 63, 64, 65, 128, 144)
  for x in 0..width {
    var picture = Bitmap.blank(width, 3), wanted = Bitmap.blank(width, 3)
    wanted.blacken(x, 1)
    expect picture.store_row(1, wanted.row(1))
    expect not picture.store_row(1, wanted.row(1))
    expect picture == wanted
  }
}

test "bits past the last pixel aren't a change" (width: Width) {
  var picture = Bitmap.blank(width, 1), row = List.filled(words_for(width), u64(0))
  fill_span(edit row, Span { start: width, end: row.size * 64 }, true)
  expect not picture.store_row(0, row)
  expect picture == Bitmap.blank(width, 1)
}

test "a span changes its own bits and no others" (
  before: [u64; 3],
  start: Column,
  end: Column,
  is_set: Bool,
) {
  var words = before
  fill_span(edit words, Span { start, end }, is_set)
  for x in 0..192 {
    was_set = (before[x / 64] >> (x % 64)) & 1 == 1
    expect ((words[x / 64] >> (x % 64)) & 1 == 1) == if start <= x < end { is_set } else { was_set }
  }
}

test "rows that are in both of two spans count once, and those off the screen don't" (
  ends: [i8; 4],
  extent: u8,
) {
  (first, second) = (Span { start: ends[0], end: ends[1] }, Span { start: ends[2], end: ends[3] })
  expect count_in_either(first, second, extent)
    == List.filled_by(extent, y => y).count(y => first.has(y) or second.has(y))
}
