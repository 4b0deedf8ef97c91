// Checks that chimes take turns on the one buzzer while the time is set at random, without the
// plain watch.
import random { Rng }
import ./chime { Note }
import ./outing { Outing, notes_due, notes_requested, outing_with_requests }
import ./outputs { Event, events_until }
import ./plain_face { face_of }
import ./watch { Power, Watch }

const day = 1_382_400

// The hardware's one buzzer, which plays on whatever happens to the watch and its clock.
type Buzzer { ticks_left: Int = 0, played: Int = 0, cut_while_busy: Int = 0 }

// Checks a chime that's due against the first of these events, and takes its own off them.
fn Buzzer.hear(edit self, edit events: List<Event>, notes: [(Int, Note)], is_cued: Bool) {
  (start, _) = notes.first() else return
  if events[0] == :chime_cut(start) {
    expect @ticks_left > 0 or not is_cued
    @cut_while_busy += Int(@ticks_left > 0)
    events.remove_range(0, 1)
    return
  }

  expect @ticks_left == 0
  expect events[..notes.size] == notes.map(((at, note)) => Event.note(at, note))
  @ticks_left = notes.sum(((_, note)) => Int(note.ticks))
  @played += 1
  events.remove_range(0, notes.size)
}

// It's often just before a minute that may have a chime, and may be on another day.
fn random_setting(edit rng: Rng, outing: Outing) -> Int {
  minute = outing.from.round_up(960) + 960 * rng.below(3)
  minute + day * rng.below(2) - rng.below(1 << rng.below(10))
}

// There's energy for every chime. Some settings also change the face.
fn listen(edit buzzer: Buzzer, seed: Int) {
  var rng = random.new(seed), outing = outing_with_requests(seed, 2000)
  power = Power { ..outing.power, allowance: 1 << 50 }
  var watch = Watch(face_of(outing.design), power, outing.from)
  for _ in 0..3000 {
    if rng.chance(0.005) {
      if rng.chance(0.2) { outing = outing_with_requests(rng.below(1 << 32), 2000) }
      for _ in 0..rng.between(1, 2) {
        start = random_setting(edit rng, outing)
        watch = Watch(face_of(outing.design), power, start, watch.account())
      }
    }

    (tick, is_asked) = (watch.now, rng.chance(0.01))
    if is_asked { watch.request_hour() }
    var events = events_until(edit watch, tick + 1)
    events.retain(event => event is :note(_, _) | :chime_cut(_))
    buzzer.hear(edit events, notes_due(outing.design, tick), is_cued: true)
    if is_asked {
      buzzer.hear(edit events, notes_requested(outing.design, tick), is_cued: false)
    }

    expect events.is_empty()
    if buzzer.ticks_left > 0 { buzzer.ticks_left -= 1 }
  }
}

test "however the time is set, each chime has the buzzer to itself, and none is lost for nothing" {
  set_time_limit(120s)
  var played = 0, cut_while_busy = 0
  for seed in 0..200 {
    var buzzer = Buzzer {}
    listen(edit buzzer, seed)
    played += buzzer.played
    cut_while_busy += buzzer.cut_while_busy
  }

  expect played > 500 and cut_while_busy > 500
}
