// A face for a screen of 144 by 168 pixels: a chalet with a cuckoo, a woodcutter, dancers and a cat
// by day, and an owl by night.
import cuckoo { Chime, Cue, Face, Hand, Hands, Ink, Note, Pose, Scene, Showtime, Sprite }
import math { tau }
import ./art

const dial_x = 72
const dial_y = 90
const ground = 164

const day: Showtime = :during(6 * 60, 22 * 60 - 1)
const night: Showtime = :during(22 * 60, 6 * 60 - 1)

// The bird and its call share this cue, and each has a loop of 24 ticks, so they keep together.
const each_hour = Cue { first: 7 * 60, last: 22 * 60, loops: :hour_count }

pub fn face() -> Face {
  hands = Hands {
    x: dial_x,
    y: dial_y,
    hour: Hand { length: 19, width: 5, tail: 4 },
    minute: Hand { length: 30, width: 3, tail: 5 },
    second: Hand { length: 32, tail: 8 },
  }

  scenes = [smoke(), pendulum(), bird(), woodcutter(), dancers(), cat(), moon(), owl()].list()
  Face(Sprite.drawn(144, 168, backdrop_ink), hands, scenes, chimes())
}

fn chimes() -> List<Chime> {
  call: List<Note> = [
    Note { hertz: 0, ticks: 6 },
    Note { hertz: 659, ticks: 3 },
    Note { hertz: 523, ticks: 5 },
    Note { hertz: 0, ticks: 10 },
  ]

  half_hour = Cue { first: 7 * 60 + 30, last: 21 * 60 + 30 }
  [
    Chime { notes: call, cue: each_hour },
    Chime { notes: [Note { hertz: 880, ticks: 2 }], cue: half_hour },
  ]
}

fn pose(sprite: Size, x: Int, y: Int, ticks: Int) -> Pose {
  Pose { sprite, x: i32(x), y: i32(y), ticks }
}

fn sprites(pictures: [Str]) -> List<Sprite> { pictures.map(picture => Sprite.parse(picture)) }

fn bird() -> Scene {
  doorway =
    Sprite.drawn(14, 16, (x, y) => if is_in_door(x + 65, y + 29, 0) { :black } else { :clear })
  (quiet, calling) = (Sprite.parse(art.bird_quiet), Sprite.parse(art.bird_calling))
  poses: List<Pose> = [pose(1, 0, 0, 6), pose(2, 0, 0, 8), pose(1, 0, 0, 4), pose(0, 65, 29, 6)]
  placed = poses.map(each => if each.sprite == 0 { each } else { Pose { ..each, x: 52, y: 21 } })
  Scene(
    [doorway, leaning_out(quiet, doorway), leaning_out(calling, doorway)],
    placed,
    :featured(each_hour),
  )
}

// The bird at twice its size, in front of the open door.
fn leaning_out(figure: Sprite, doorway: Sprite) -> Sprite {
  Sprite.drawn(32, 24, (x, y) => {
    ink = figure.ink_at(x / 2, y / 2)
    if ink is not :clear { return ink }
    is_beside = [(-1, 0), (1, 0), (0, -1), (0, 1)].any(((right, down)) => {
      figure.ink_at((x + right).floor_div(2), (y + down).floor_div(2)) is not :clear
    })

    if is_beside { :white } else { doorway.ink_at(x - 13, y - 8) }
  })
}

fn woodcutter() -> Scene {
  poses: List<Pose> = [pose(0, 22, ground - 21, 13), pose(1, 22, ground - 21, 8)]
  Scene(sprites([art.axe_up, art.axe_down]), poses, day)
}

fn dancers() -> Scene {
  figures = sprites([art.dancers_apart, art.dancers_close])
  poses = List.filled_by(8, step => {
    pose(step % 4, 100 + 3 * min(step, 8 - step), ground - 18 - step % 2, 5 + Int(step == 0))
  })

  Scene(figures + figures.map(figure => figure.mirrored()), poses, day)
}

// The cat strolls by every five minutes.
fn cat() -> Scene {
  poses = List.filled_by(82, step => pose(step % 2, 2 * step - 18, ground - 10, 3))
  Scene(sprites([art.cat_stride, art.cat_step]), poses, :cued(Cue { interval: 5 }))
}

fn smoke() -> Scene {
  poses = List.filled_by(7, step => pose(Int(step > 2), 107 + step * step / 2, 12 - 2 * step, 7))
  Scene(sprites([art.small_puff, art.large_puff]), poses)
}

fn pendulum() -> Scene {
  swings = List.filled_by(21, index => Sprite.drawn(31, 24, (x, y) => {
    reach = index - 10
    bob = (x - 15 - reach).pow(2) + (y - 17).pow(2)
    if bob <= 5 { return :white }
    if bob <= 22 or (y < 17 and ((x - 15) * 17 - reach * y).abs() <= 12) { :black } else { :clear }
  }))

  poses = List.filled_by(33, tick => {
    reach = (10.0 * (tau * F64(tick) / 33.0).sin()).round().to_int_clamped(-10, 10)
    pose(10 + reach, dial_x - 15, 135, 1)
  })

  Scene(swings, poses)
}

fn moon() -> Scene { Scene(sprites([art.moon]), [pose(0, 10, 5, 960)], night) }

fn owl() -> Scene {
  poses: List<Pose> = [pose(0, 3, 120, 52), pose(1, 3, 120, 5)]
  Scene(sprites([art.owl, art.owl_blinking]), poses, night)
}

fn black_if(condition: Bool) -> Ink {
  if condition { :black } else { :white }
}

fn backdrop_ink(x: Int, y: Int) -> Ink {
  across = (x - dial_x).abs()
  below_ridge = y - 2 - across * 2 / 3
  if y >= ground { return black_if(y == ground or (x + 2 * y) % 4 == 0) }
  if (x - dial_x).pow(2) + (y - dial_y).pow(2) <= 41 * 41 {
    return dial_ink(x - dial_x, y - dial_y)
  }

  if across <= 68 and 0 <= below_ridge < 10 { return black_if(below_ridge != 6 or across % 4 == 0) }
  if below_ridge < 0 {
    return black_if(104 <= x <= 113 and y >= 17 and (y % 4 != 0 or y == 16))
  }

  if 131 <= y <= 134 { return black_if(across <= 68) }
  if across > 55 or y > 134 { return :white }
  if is_in_door(x, y, 0) { return black_if(across == 0) }
  if is_in_door(x, y, 2) { return :black }

  // The walls are logs, with their ends showing at the corners.
  black_if(y % 8 == 3 or across == 55 or across == 48 or (y % 8 == 7 and 51 <= across <= 52))
}

// Whether a pixel is in the cuckoo's arched door, if that's grown by a margin.
fn is_in_door(x: Int, y: Int, margin: Int) -> Bool {
  y <= 44 + margin and (x - dial_x).pow(2) + min(y - 35, 0).pow(2) <= (6 + margin).pow(2) + 3
}

// Here x and y are counted from the pivot.
fn dial_ink(x: Int, y: Int) -> Ink {
  radius = F64(x * x + y * y).sqrt()
  hours = F64(y).atan2(F64(x)) / tau * 12.0
  from_mark = (hours - hours.round()).abs() / 12.0 * tau * radius
  is_quarter_mark = min(x.abs(), y.abs()) <= 1 and radius > 28.5
  black_if(
    36.6 < radius < 39.6
      or (radius < 35.5 and (is_quarter_mark or (radius > 31.0 and from_mark < 1.0)))
  )
}
