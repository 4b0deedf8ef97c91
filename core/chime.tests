fn beep(ticks: Ticks, cue: Cue) -> Chime { Chime { notes: [Note { hertz: 440, ticks }], cue } }

test "a timetable is in order of time, and doesn't charge for rests" {
  notes = [Note { hertz: 660, ticks: 3 }, Note { hertz: 0, ticks: 5 }]
  hours = Chime { notes: notes.list(), cue: Cue { first: 720, last: 780, loops: :hour_count } }
  expect timetable([hours, beep(1, Cue { first: 750, last: 750 })]) == [
    Strike { minute: 720, chime: 0, loops: 12, ticks: 96, sounding: 36 },
    Strike { minute: 750, chime: 1, loops: 1, ticks: 1, sounding: 1 },
    Strike { minute: 780, chime: 0, loops: 1, ticks: 8, sounding: 3 },
  ]
}

test "chimes may touch, but not overlap" {
  expect timetable([beep(960, Cue {}), beep(1, Cue { first: 1 })]).size == 48
  expect timetable([beep(961, Cue {}), beep(1, Cue { first: 1 })]) fails Overlap {
    chime: 1,
    minute: 1,
  }

  expect timetable([beep(1, Cue {}), beep(1, Cue {})]) fails Overlap { chime: 1, minute: 0 }
}

test "a chime can't run into itself, or into tomorrow's first" {
  daily = Cue { first: 5, last: 5 }
  expect timetable([beep(ticks_per_day, daily)]).size == 1
  expect timetable([beep(0xffff_ffff, Cue { ..daily, loops: :times(65_535) })]) fails Overlap { .. }
  late = beep(6 * 960 + 1, Cue { first: 1439 })
  expect timetable([late, beep(1, daily)]) fails Overlap { chime: 1, minute: 5 }
}

test "a chime with nothing to play never gets in the way" {
  silent = [Chime { notes: [], cue: Cue {} }, beep(1, Cue { loops: :times(0) })]
  expect timetable(silent.list() + [beep(1, Cue {})]).size == 24
}
