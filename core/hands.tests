import ./bitmap { Bitmap, words_for }
import ./plain_hands { ink_of_hands, point }

type Small = Int where 1 <= it <= 40

// Draws the hands on a background that's all black or all white.
fn picture(hands: Hands, reading: Reading, size: Extent, is_black: Bool) -> Bitmap {
  var screen = Bitmap.blank(size, size)
  dial = Dial(hands, reading)
  for y in 0..size {
    var row = List.filled(words_for(size), if is_black { u64.max_value() } else { 0 })
    dial.draw_row(y, size, edit row)
    _ = screen.store_row(y, row)
  }

  screen
}

fn expect_plain(hands: Hands, reading: Reading, size: Extent) {
  on_white = picture(hands, reading, size, false)
  on_black = picture(hands, reading, size, true)
  pointings = point(hands, reading.minute / 60, reading.minute % 60, reading.second)
  for y in 0..size {
    for x in 0..size {
      ink = ink_of_hands(pointings, x - hands.x, y - hands.y)
      expect on_white.is_black(x, y) == (ink is :black)
      expect on_black.is_black(x, y) == (ink is not :white)
    }
  }
}

test "three o'clock and half a minute, worked by hand" {
  hands = Hands {
    x: 3,
    y: 3,
    hour: Hand { length: 2 },
    minute: Hand { length: 3 },
    second: Hand { length: 1 },
  }

  expect picture(hands, Reading { minute: 15 * 60, second: 30 }, 7, false).to_text() == """
    ooo#ooo
    ooo#ooo
    ooo#ooo
    ooo###o
    ooo#ooo
    ooooooo
    ooooooo

    """
}

test "every minute of the day is drawn as the plain version draws it" {
  hands = Hands {
    x: 12,
    y: 11,
    hour: Hand { length: 6, width: 3 },
    minute: Hand { length: 10, width: 2, tail: 2 },
    second: Hand { length: 14, tail: 3 },
  }

  for minute in 0..1440 {
    expect_plain(hands, Reading { minute, second: minute * 7 % 60 }, 24)
  }
}

test "hands of any shape are drawn as the plain version draws them" (
  x: Small,
  y: Small,
  hour: Hand,
  length: Small,
  width: Small,
  reading: Reading,
) {
  expect_plain(
    Hands { x: u16(x + 28), y: u16(y), hour, minute: Hand { length, width } },
    reading,
    70,
  )
}
