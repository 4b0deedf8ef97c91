// README's bird, screen and costs, for the tests of glances and of motion.
import ./bitmap { Bitmap }
import ./energy { Costs }
import ./hands { Hand, Hands }
import ./plain_face { Design, Script }
import ./rehearsal { Rehearsal }
import ./scene { Pose }
import ./sprite { Sprite }
import ./watch { Frame, Power }

pub const millijoule = 1_000_000

pub const ample = Power {
  allowance: 1_000_000 * millijoule,
  costs: Costs {
    sleep_per_tick: 600,
    frame: 8000,
    draw_row: 80,
    send_row: 700,
    sound_per_tick: 300_000,
  },
}

// It has a pose for each length, and each is a row lower than the last.
pub fn bird(lengths: [Int], y: Int = 2) -> Script {
  Script {
    sprites: [Sprite.parse("#...#\n.#o#.\n..#.."), Sprite.parse(".....\n##o##\n..#..")],
    poses: List.filled_by(lengths.size, i => Pose {
      sprite: i % 2,
      x: 20,
      y: i32(y + i),
      ticks: lengths[i],
    }),
    showtime: :all_day,
  }
}

pub fn design_with(take scripts: List<Script>, has_second: Bool = false) -> Design {
  hands = Hands {
    x: 8,
    y: 8,
    hour: Hand { length: 4, width: 2 },
    minute: Hand { length: 7 },
    // Its tail shows even when it's over the minute hand.
    second: if has_second { Hand { length: 7, tail: 3 } } else { none },
  }

  Design { backdrop: Sprite.drawn(28, 16, (_, _) => :white), hands, scripts }
}

// Each frame that sent rows, with the picture that it left.
pub fn film(done: Rehearsal) -> List<(Frame, Bitmap)> {
  var screen = Bitmap.blank(28, 16), stills = List<(Frame, Bitmap)>()
  for transfer in done.transfers {
    transfer.apply_to(edit screen)
    stills.push((transfer.frame, screen))
  }

  stills
}
