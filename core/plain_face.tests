// Random watch faces, and a plain version that redraws one in full, a pixel at a time. It finds a
// scene's pose by walking back to its start, and shares no drawing or timing code with the real
// one.
import random { Rng }
import ./bitmap { Bitmap, Extent }
import ./chime { Chime }
import ./cue { Cue }
import ./face { Face }
import ./hands { Hand, Hands }
import ./plain_hands { ink_of_hands, point }
import ./scene { Pose, Scene, Showtime }
import ./sprite { Ink, Sprite }

pub data Script { sprites: List<Sprite>, poses: List<Pose>, showtime: Showtime }
pub data Design { backdrop: Sprite, hands: Hands, scripts: List<Script>, chimes: List<Chime> = [] }

pub fn face_of(design: Design) -> Face {
  scenes = design.scripts.map(script => Scene(script.sprites, script.poses, script.showtime))
  Face(design.backdrop, design.hands, scenes, design.chimes)
}

// Its figures overlap, and hang over every edge. Those with a showtime come on around midnight.
pub fn random_design(seed: Int, width: Extent, height: Extent) -> Design {
  var rng = random.new(seed)
  hands = Hands {
    x: u16(rng.below(width)),
    y: u16(rng.below(height)),
    hour: Hand { length: 1 + rng.below(6), width: 1 + rng.below(3) },
    minute: Hand { length: 1 + rng.below(30), tail: u16(rng.below(3)) },
    second: if rng.below(4) == 0 { none } else { Hand { length: 1 + rng.below(12) } },
  }

  scripts = List.filled_by(rng.below(5), _ => random_script(edit rng, width, height))
  Design { backdrop: random_sprite(edit rng, width, height), hands, scripts }
}

fn random_sprite(edit rng: Rng, width: Extent, height: Extent) -> Sprite {
  Sprite.drawn(width, height, (_, _) => Ink.all[rng.below(3)])
}

pub fn random_script(edit rng: Rng, width: Extent, height: Extent) -> Script {
  sprites = List.filled_by(2, _ => random_sprite(edit rng, 1 + rng.below(70), 1 + rng.below(6)))
  poses = List.filled_by(1 + rng.below(5), _ => Pose {
    sprite: rng.below(2),
    x: i32(rng.below(width + 40) - 30),
    y: i32(rng.below(height + 8) - 5),
    ticks: 1 + rng.below(if rng.below(5) == 0 { 1500 } else { 20 }),
  })

  (first, last) = ((1437 + rng.below(5)) % 1440, (1437 + rng.below(7)) % 1440)
  showtime: Showtime = match rng.below(4) {
    0 => :during(first, last)
    1 => :cued(Cue { first, last, interval: 1 + rng.below(2), loops: :hour_count })
    2 => :cued(Cue { first, last, interval: 1, loops: :times(u16(rng.below(40))) })
    else => :all_day
  }

  Script { sprites, poses, showtime }
}

// The picture with the hands at one tick and the scenes at another. If `star` is the index of a
// featured scene, its show is playing, and keeps up with the hands.
pub fn full_redraw(
  design: Design,
  now: Int,
  has_second: Bool,
  scenes_at: Int,
  star: Int? = none,
) -> Bitmap {
  second: Int? = if has_second { now / 16 % 60 } else { none }
  pointings = point(design.hands, now / 57_600 % 24, now / 960 % 60, second)
  var poses = design.scripts.map(script => pose_at(script, scenes_at))
  if star is some(i) { poses[i] = scripted_pose(design.scripts[i], now) }
  var picture = Bitmap.blank(design.backdrop.width(), design.backdrop.height())
  for y in 0..picture.height {
    for x in 0..picture.width {
      var ink = design.backdrop.ink_at(x, y)
      for i, script in design.scripts {
        pose = poses[i] else continue
        ink = over(script.sprites[pose.sprite].ink_at(x - pose.x, y - pose.y), ink)
      }

      ink = over(ink_of_hands(pointings, x - design.hands.x, y - design.hands.y), ink)
      if ink is :black { picture.blacken(x, y) }
    }
  }

  picture
}

fn over(top: Ink, bottom: Ink) -> Ink {
  if top is :clear { bottom } else { top }
}

// A featured scene is only seen in a show.
pub fn pose_at(script: Script, tick: Int) -> Pose? {
  if script.showtime is :featured(_) { none } else { scripted_pose(script, tick) }
}

// The pose at this tick, if no performance is cut.
pub fn scripted_pose(script: Script, tick: Int) -> Pose? {
  script.poses[try pose_index(script, tick)]
}

pub fn pose_index(script: Script, tick: Int) -> Int? {
  length = script.poses.sum(pose => Int(pose.ticks))
  (start, end) = match script.showtime {
    :all_day => (0, tick + 1)
    :during(first, last) => {
      minute = latest_minute(tick, of_day => of_day == first)
      (minute * 960, (minute + (last - first).floor_mod(1440) + 1) * 960)
    }
    :cued(cue) | :featured(cue) => {
      minute = latest_minute(tick, of_day => is_start(cue, of_day))
      (minute * 960, minute * 960 + length * loops_of(cue, minute.floor_mod(1440)))
    }
  }

  if tick >= end { return none }
  var left = (tick - start) % length
  for index, pose in script.poses {
    if left < pose.ticks { return index }
    left -= pose.ticks
  }

  panic("the poses add up to the length")
}

// Whether the scene comes on, goes off or starts again at this tick, which begins a minute.
pub fn is_called(script: Script, tick: Int) -> Bool {
  minute = tick / 960 % 1440
  is_on = pose_at(script, tick) is not none
  is_on != (pose_at(script, tick - 1) is not none) or match script.showtime {
    :all_day => false
    :during(first, _) => minute == first
    :cued(cue) => is_on and is_start(cue, minute)
    :featured(_) => false
  }
}

// Whether the picture of the scenes at one tick shows any that's off the stage at another.
pub fn shows_ended_scene(design: Design, scenes_at: Int, now: Int) -> Bool {
  design.scripts.any(script => {
    pose = pose_at(script, scenes_at) else return false
    sprite = script.sprites[pose.sprite]
    max(Int(pose.x), 0) < min(pose.x + sprite.width(), design.backdrop.width())
      and max(Int(pose.y), 0) < min(pose.y + sprite.height(), design.backdrop.height())
      and pose_at(script, now) is none
  })
}

fn latest_minute(tick: Int, matches: fn(Int) -> Bool) -> Int {
  var minute = tick / 960
  while not matches(minute.floor_mod(1440)) { minute -= 1 }
  minute
}

pub fn is_start(cue: Cue, minute: Int) -> Bool {
  after = (minute - cue.first).floor_mod(1440)
  after % cue.interval == 0 and after <= (cue.last - cue.first).floor_mod(1440)
}

pub fn loops_of(cue: Cue, minute: Int) -> Int {
  match cue.loops {
    :times(count) => count
    :hour_count => if minute / 60 % 12 == 0 { 12 } else { minute / 60 % 12 }
  }
}
