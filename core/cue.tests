test "a cue is found as it would be by listing its starts" (cue: Cue, minute: MinuteOfDay) {
  var starts = List<Int>()
  end = if cue.last < cue.first { cue.last + 1440 } else { cue.last }
  for start in cue.first..=end by cue.interval { starts.push(start % 1440) }

  var ago = 0
  while not starts.has((minute - ago + 1440) % 1440) { ago += 1 }
  expect cue.minutes_since_start(minute) == ago
  expect cue.starts_at(minute) == starts.has(minute)
}

test "the hour is counted from 1 to 12, at the start of the performance" {
  hourly = Cue { loops: :hour_count }
  expect [0, 1, 11, 12, 13, 23].map(hour => hourly.loops_at(hour * 60)) == [12, 1, 11, 12, 1, 11]
  expect Cue { first: 23 * 60 + 59, interval: 1440, loops: :hour_count }.loops_at(5) == 11
}
