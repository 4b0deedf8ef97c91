// Checks that a scene which has ended leaves the screen, though the figures are paused.
import ./bird_face { ample, animated_at, bird, design_with, millijoule }
import ./clock { time }
import ./cue { Cue }
import ./plain_face { Design, Script, face_of, full_redraw }
import ./rehearsal { Plan, Raise, rehearse }
import ./watch { Power }

const paused = Power { ..ample, allowance: 3000 * millijoule, unwatched: none }

const night = Plan {
  from: time(21, 0),
  until: time(7, 0, day: 1),
  raises: [Raise { at: time(22, 0), ticks: 64 }],
  previews: [time(22, 1) - 1, time(22, 1)],
}

// The cuckoo is out for 15 seconds from 22:00.
fn bird_and_cuckoo() -> Design {
  cue = Cue { first: 22 * 60, last: 22 * 60, loops: :times(10) }
  design_with([bird([5, 4]), Script { ..bird([24], y: 10), showtime: :cued(cue) }])
}

test "a cuckoo that was out as the wrist fell is gone as the next minute begins" {
  done = rehearse(face_of(bird_and_cuckoo()), paused, night)
  expect done.previews.map(preview => preview.picture.is_black(20, 10)) == [true, false]

  // The bird is in its first pose, and then its second.
  expect done.previews.map(preview => preview.picture.is_black(20, 2)) == [true, false]
  expect done.previews[1].picture == full_redraw(bird_and_cuckoo(), time(22, 1), false, time(22, 1))

  frames = done.transfers.map(transfer => transfer.frame).filter(frame => frame.purpose != :hands)
  [last] = frames.filter(frame => frame.at >= time(22, 0, 4)) else panic("there's just one")
  expect last.at == time(22, 1) and last.purpose == :animation(:every_minute)
  expect done.accounts[0].animation == frames.sum(frame => frame.energy)
}
