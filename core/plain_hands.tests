// A plain version of the hands, which tests one pixel at a time and shares no code with the real
// one.
import math { tau }
import ./hands { Hand, Hands }
import ./sprite { Ink }

const one = 16_777_216

// A hand and its direction, where `one` stands for 1.
pub data Pointing { hand: Hand, right: Int, down: Int }

// Where the hands point at a time of day, from the angles on any clock.
pub fn point(hands: Hands, hour: Int, minute: Int, second: Int?) -> List<Pointing> {
  var all = [
    at_angle(hands.hour, F64(hour) * 30.0 + F64(minute) / 2.0),
    at_angle(hands.minute, F64(minute) * 6.0),
  ].list()

  if hands.second is some(hand) and second is some(seconds) {
    all.push(at_angle(hand, F64(seconds) * 6.0))
  }

  all
}

fn at_angle(hand: Hand, degrees: F64) -> Pointing {
  angle = degrees / 360.0 * tau
  Pointing { hand, right: fixed(angle.sin()), down: fixed(-angle.cos()) }
}

fn fixed(x: F64) -> Int {
  (x * F64(one)).round().to_int() else panic("it's a sine or a cosine")
}

// The ink at a pixel that's counted from the pivot.
pub fn ink_of_hands(all: [Pointing], x: Int, y: Int) -> Ink {
  if all.any(pointing => covers(pointing, x, y, 0)) { return :black }
  if all.any(pointing => covers(pointing, x, y, 1)) { :white } else { :clear }
}

fn covers(pointing: Pointing, x: Int, y: Int, margin: Int) -> Bool {
  hand = pointing.hand
  along = x * pointing.right + y * pointing.down
  across = x * pointing.down - y * pointing.right
  width = (hand.width + 2 * margin) * one
  -(Int(hand.tail) + margin) * one <= along <= (hand.length + margin) * one
    and -width <= 2 * across < width
}
