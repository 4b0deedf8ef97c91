import random

test "art is read from text, and can be mirrored" {
  sprite = Sprite.parse("#o.\n #")
  expect sprite.width() == 3 and sprite.height() == 2
  expect sprite.ink_at(0, 0) == :black and sprite.ink_at(1, 0) == :white
  expect sprite.ink_at(2, 0) == :clear and sprite.ink_at(0, 1) == :clear
  expect sprite.ink_at(2, 1) == :clear and sprite.ink_at(-1, 9) == :clear
  expect sprite.mirrored() == Sprite.parse(".o#\n.#.")
}

test "art is read from packed bits" {
  bits = [u8(0x80), 0xbf, 0x01, 0x40]
  expect Sprite.from_bits(10, 2, bits) == Sprite.parse("#ooooooo#o\nooooooo#o#")
  expect Sprite.from_bits(10, 2, bits, :clear) == Sprite.parse("#.......#.\n.......#.#")
}

test "bad art is refused" {
  expect Sprite.parse("") fails :bad_size(0, 0)
  expect Sprite.parse("#".repeat(65_536)) fails :bad_size(65_536, 1)
  expect Sprite.parse("#\n".repeat(65_536)) fails :bad_size(1, 65_536)
  expect Sprite.parse("##\n#é") fails :bad_character(2, 2)
  expect Sprite.from_bits(9, 2, [0, 0, 0]) fails :wrong_byte_count(4, 3)
}

test "a row is drawn as it would be a pixel at a time, at every position" {
  var rng = random.new(7)
  sprite = Sprite.drawn(each(1, 9, 64, 65, 200), 1, (_, _) => Ink.all[rng.below(3)])
  before = [u64(0x0123_4567_89ab_cdef), 0xf0f0_3c3c_5555_00ff]
  for left in -270..200 {
    var row = copy before
    draw_row(sprite, 0, i32(left), edit row)
    for x in 0..128 {
      expect ((row[x / 64] >> (x % 64)) & 1 == 1) == match sprite.ink_at(x - left, 0) {
        :black => true
        :white => false
        :clear => (before[x / 64] >> (x % 64)) & 1 == 1
      }
    }
  }
}
