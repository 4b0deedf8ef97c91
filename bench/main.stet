// Times the watch itself, with a screen that only counts the rows that it's sent.
import cuckoo { Costs, Face, Hand, Hands, Pose, Power, Scene, Sprite, Tick, Watch, ticks_per_day }
import ../demo/chalet

const costs = Costs { sleep_per_tick: 1, frame: 1, draw_row: 1, send_row: 1, sound_per_tick: 1 }

// The wrist is up throughout, and energy is no object, so there's a frame at every tick.
fn measure(name: Str, take face: Face, until: Tick) {
  var watch = Watch(face, Power { allowance: 1 << 56, costs })
  var frames = 0, rows = 0
  watch.raise_wrist(u32(until))
  start = Clock.monotonic()
  watch.run_until(until, output => {
    if output is :frame(frame) {
      frames += 1
      rows += frame.rows_drawn
    }
  })

  taken = Clock.monotonic() - start
  Console.print("{name}: {frames} frames in {taken}, {taken.micros() * 1000 / rows} ns a row")
}

// A square screen on which figures of 32 by 32 pixels all move at every tick.
fn crowd(size: Int, figures: Int) -> Face {
  figure = Sprite.drawn(32, 32, (x, y) => if (x + y) % 3 == 0 { :black } else { :clear })
  scenes = List.filled_by(figures, i => {
    (x, y) = (i * 7919 % size, i * 104_729 % size)
    Scene([figure], List.filled_by(5, step => Pose {
      sprite: 0,
      x: i32(x + step),
      y: i32(y),
      ticks: 1,
    }))
  })

  hand = Hand { length: size / 2, width: 3 }
  hands = Hands { x: u16(size / 2), y: u16(size / 2), hour: hand, minute: hand, second: hand }
  Face(Sprite.drawn(size, size, (_, _) => :white), hands, scenes)
}

fn main() {
  measure("a day of the chalet", chalet.face(), ticks_per_day)
  measure("an hour of 200 figures", crowd(400, 200), ticks_per_day / 24)
  measure("a minute of the largest screen", crowd(65_535, 200), ticks_per_day / 1440)
}
