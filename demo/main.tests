test "the bird is out for each call, and the watch stays within its allowance" {
  start = time(15, 0)
  plan = Plan {
    from: start - 100,
    until: start + 200,
    raises: [Raise { at: start - 10, ticks: 200 }],
    previews: List.filled_by(100, tick => Tick(start + tick)),
  }

  day = cuckoo.rehearse(chalet.face(), Power { allowance: 8_000_000_000, costs }, plan)
  calls = day.sounds.filter(sound => sound.note.hertz == 659).map(sound => sound.at - start)
  expect calls == [6, 30, 54]

  // This pixel is the tip of the open beak.
  is_calling = day.previews.map(preview => preview.picture.is_black(52, 31))
  for tick, is_open in is_calling { expect is_open == calls.any(call => call <= tick < call + 8) }
  expect day.accounts[0].left() >= 0
}
