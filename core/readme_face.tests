// README's face and its pieces, for the tests that use them: the screen, the costs, the bird, the
// call and the featured cuckoo.
import ./bitmap { Bitmap }
import ./chime { Chime, Note }
import ./clock { Tick, time }
import ./cue { Cue }
import ./energy { Account, Costs }
import ./face { Face }
import ./hands { Hand, Hands }
import ./outputs { frames_of }
import ./plain_face { Design, Script, face_of }
import ./rehearsal { Plan, Rehearsal, ShowCut, Sound, rehearse }
import ./scene { Pose }
import ./sprite { Sprite }
import ./watch { Frame, Power, Watch }

pub const millijoule = 1_000_000

pub const ample = Power {
  allowance: 1_000_000 * millijoule,
  costs: Costs {
    sleep_per_tick: 600,
    frame: 8000,
    draw_row: 80,
    send_row: 700,
    sound_per_tick: 300_000,
  },
}

pub fn power_of(allowance: Int) -> Power { Power { ..ample, allowance } }

pub const usual = power_of(3000 * millijoule)

// This leaves a watch that starts late in the day short of energy.
pub const slept = Account { day: 0, allowance: 0, sleep: 900 * millijoule }

// It has a pose for each length, and each is a row lower than the last.
pub fn bird(lengths: [Int], y: Int = 2) -> Script {
  Script {
    sprites: [Sprite.parse("#...#\n.#o#.\n..#.."), Sprite.parse(".....\n##o##\n..#..")],
    poses: List.filled_by(lengths.size, i => Pose {
      sprite: i % 2,
      x: 20,
      y: i32(y + i),
      ticks: lengths[i],
    }),
    showtime: :all_day,
  }
}

pub fn design_with(take scripts: List<Script>, has_second: Bool = false) -> Design {
  hands = Hands {
    x: 8,
    y: 8,
    hour: Hand { length: 4, width: 2 },
    minute: Hand { length: 7 },
    // Its tail shows even when it's over the minute hand.
    second: if has_second { Hand { length: 7, tail: 3 } } else { none },
  }

  Design { backdrop: Sprite.drawn(28, 16, (_, _) => :white), hands, scripts }
}

const each_hour = Cue { first: 8 * 60, last: 21 * 60, loops: :hour_count }

pub const call = Chime {
  notes: [
    Note { hertz: 659, ticks: 3 },
    Note { hertz: 523, ticks: 5 },
    Note { hertz: 0, ticks: 8 },
  ],
  cue: each_hour,
}

// Each pose is a y and a length, and they take turns with the bird's two sprites.
pub fn featured(cue: Cue, poses: [(Int, Int)]) -> Script {
  Script {
    ..bird([]),
    poses: List.filled_by(poses.size, i => Pose {
      sprite: i % 2,
      x: 20,
      y: i32(poses[i].0),
      ticks: poses[i].1,
    }),
    showtime: :featured(cue),
  }
}

pub fn bird_alone() -> Design { design_with([bird([5, 4])]) }

// The face of README's first example.
pub fn readme_design() -> Design { Design { ..bird_alone(), chimes: [call] } }

// The featured cuckoo is its second scene.
pub fn with_cuckoo() -> Design {
  var design = readme_design()
  design.scripts.push(featured(each_hour, [(10, 6), (12, 10)]))
  design
}

// Its second chime is a ping, which is played once a day.
pub fn with_ping(minute: Int, ticks: Int) -> Design {
  ping = Chime { notes: [Note { hertz: 880, ticks }], cue: Cue { first: minute, last: minute } }
  Design { ..readme_design(), chimes: [call, ping] }
}

// It has the featured cuckoo, and a ping at 22:00 that the usual allowance can't pay for.
pub fn with_dear_ping() -> Design {
  Design { ..with_cuckoo(), chimes: with_ping(22 * 60, 20_000).chimes }
}

pub fn rehearsed(plan: Plan, design: Design = readme_design(), power: Power = usual) -> Rehearsal {
  rehearse(face_of(design), power, plan)
}

// Replaces the watch as README shows.
pub fn set_time(edit watch: Watch, face: Face, power: Power, tick: Tick) {
  watch = Watch(face, power, tick, watch.account())
}

// Each frame that sent rows, with the picture that it left.
pub fn film(done: Rehearsal) -> List<(Frame, Bitmap)> {
  var screen = Bitmap.blank(28, 16), stills = List<(Frame, Bitmap)>()
  for transfer in done.transfers {
    transfer.apply_to(edit screen)
    stills.push((transfer.frame, screen))
  }

  stills
}

// What's heard when the call is played this many times over.
pub fn calls_from(start: Int, count: Int) -> List<Sound> {
  List.filled_by(3 * count, i => Sound {
    at: start + i / 3 * 16 + [0, 3, 8][i % 3],
    note: call.notes[i % 3],
  })
}

// The ticks past the hour and the costs of its show's frames.
pub fn show_in(done: Rehearsal, hour: Int) -> List<(Int, Int)> {
  frames_of(done)
    .filter(frame => frame.purpose is :show and frame.at / time(1, 0) == hour)
    .map(frame => (frame.at - time(hour, 0), Int(frame.energy)))
}

// Whether the featured cuckoo has all of its frames in this hour's show.
pub fn is_whole(done: Rehearsal, hour: Int) -> Bool {
  loops = (hour - 1) % 12 + 1
  show_in(done, hour).map(frame => frame.0)
    == List.filled_by(2 * loops + 1, i => i / 2 * 16 + i % 2 * 6)
}

pub const all_shows_cut: List<ShowCut> =
  List.filled_by(14, i => ShowCut { at: time(8 + i, 0), scene: 1 })
