test "the bird is out for each call, and the watch stays within its allowance" {
  start = time(15, 0)
  plan = Plan {
    from: start - 100,
    until: start + 200,
    raises: [Raise { at: start - 10, ticks: 200 }],
    previews: List.filled_by(100, tick => Tick(start + tick)),
  }

  day = cuckoo.rehearse(chalet.face(), Power { allowance: 8_000_000_000, costs }, plan)
  calls = day.sounds.filter(sound => sound.note.hertz == 659).map(sound => sound.at - start)
  expect calls == [6, 30, 54]

  // This pixel is the tip of the open beak.
  is_calling = day.previews.map(preview => preview.picture.is_black(52, 31))
  for tick, is_open in is_calling { expect is_open == calls.any(call => call <= tick < call + 8) }
  expect day.accounts[0].left() >= 0
}

test "the cuckoo's shows are a small part of the sure allowance" {
  face = chalet.face()
  expect face.sure_allowance(costs) == 1_319_755_840
  expect cuckoo.Face(face.backdrop, face.hands, [], face.chimes).sure_allowance(costs)
    == 1_319_755_840 - 12_298_240
}

test "on 1,300 mJ nothing is cut, and the cuckoo calls in time even if nobody looks" {
  var plan = plan_with_look(time(15, 0))
  if each(false, true) { plan.raises = [] }
  day = cuckoo.rehearse(chalet.face(), Power { allowance: 1_300_000_000, costs }, plan)
  expect day.chimes_cut.is_empty() and day.shows_cut.is_empty()
  for tick, preview in day.previews {
    expect preview.picture.is_black(52, 31) == (tick is 6..=13 | 30..=37 | 54..=61)

    // Once the bird is back in, this pixel is in the dark doorway, or on the door.
    if tick >= 66 { expect preview.picture.is_black(75, 40) == (tick < 72) }
  }
}
