// An animated toy watch. Its hands, figures and chimes share a slow clock and a daily allowance of
// energy, and it sends its screen only the rows that have changed.

pub module

must only panic explicitly

import ./core/bitmap
import ./core/chime
import ./core/clock
import ./core/cue
import ./core/energy
import ./core/face
import ./core/hands
import ./core/pace
import ./core/rehearsal
import ./core/scene
import ./core/sprite
import ./core/watch

// The clock
pub const ticks_per_second = clock.ticks_per_second
pub const ticks_per_minute = clock.ticks_per_minute
pub const ticks_per_day = clock.ticks_per_day

pub type Tick = clock.Tick
pub type MinuteOfDay = clock.MinuteOfDay

// The tick at a time of day. The hour has to be under 24, and the minute and second under 60.
pub fn time(hour: Int, minute: Int, second: Int = 0, day: Int = 0) -> Tick {
  require 0 <= hour < 24, 0 <= minute < 60, 0 <= second < 60, 0 <= day < (1 << 48) / ticks_per_day

  clock.time(hour, minute, second, day)
}

// Pictures
pub type Extent = bitmap.Extent
pub type Bitmap = bitmap.Bitmap
pub type Ink = sprite.Ink
pub type Sprite = sprite.Sprite
pub type ArtProblem = sprite.ArtProblem

// A watch face
pub type Hand = hands.Hand
pub type Hands = hands.Hands
pub type Cue = cue.Cue
pub type Interval = cue.Interval
pub type Loops = cue.Loops
pub type Ticks = scene.Ticks
pub type Pose = scene.Pose
pub type Showtime = scene.Showtime
pub type Scene = scene.Scene
pub type SceneProblem = scene.SceneProblem
pub type Note = chime.Note
pub type Chime = chime.Chime
pub type Face = face.Face
pub type FaceProblem = face.FaceProblem

// Energy
pub type Energy = energy.Energy
pub type Costs = energy.Costs
pub type Account = energy.Account
pub type Rate = pace.Rate
pub type Power = watch.Power
pub type AllowanceTooSmall = watch.AllowanceTooSmall

// Running a watch
pub type Watch = watch.Watch
pub type Output = watch.Output
pub type Frame = watch.Frame
pub type Purpose = watch.Purpose

// Rehearsing a watch
pub type Raise = rehearsal.Raise
pub type Plan = rehearsal.Plan
pub type PlanProblem = rehearsal.PlanProblem
pub type Rehearsal = rehearsal.Rehearsal
pub type Transfer = rehearsal.Transfer
pub type Preview = rehearsal.Preview
pub type Sound = rehearsal.Sound
pub type ShowCut = rehearsal.ShowCut

// Runs a face through a record of wrist raises and requests, against a screen that remembers its
// pixels.
pub fn rehearse(design: Face, power: Power, plan: Plan) -> Rehearsal
    fails AllowanceTooSmall | PlanProblem {
  rehearsal.rehearse(design, power, plan)
}
