// Checks the rules for shows on random faces, without the plain watch.
import random
import ./outing { Outing, outing_with_shows, random_featured }
import ./outputs { Event, expect_same_events, frames_in }
import ./plain_face { Design, face_of, random_design }
import ./plain_shows { has_clash, shows_from }
import ./rehearsal { Raise }

const day = 1_382_400

test "a face is refused just when its shows clash" (seed: u32) {
  var rng = random.new(seed)
  scripts = List.filled_by(2, _ => random_featured(edit rng, 1434, 6))
  design = Design { ..random_design(seed, 66, 6), scripts }
  var is_refused = false
  _ = face_of(design) catch _ { is_refused = true }
  expect is_refused == has_clash(design)
}

// The tick and the rows drawn of each frame of a show.
fn show_frames(events: [Event]) -> List<(Int, Int)> {
  frames_in(events)
    .filter(frame => frame.purpose is :show)
    .map(frame => (Int(frame.at), Int(frame.rows_drawn)))
}

test "each show has all of its frames or is reported as cut, and many go each way" {
  set_time_limit(120s)
  var played = 0, cut = 0, cut_with_chime = 0
  for seed in 0..300 {
    outing = outing_with_shows(seed, 6000)
    events = outing.events()
    var frames = List<(Int, Int)>()
    tomorrow = (outing.from / day + 1) * day
    for show in shows_from(outing.design, outing.from) + shows_from(outing.design, tomorrow) {
      if show.start >= outing.until { break }
      if events.has(:show_cut(show.start, show.scene)) {
        if events.has(:chime_cut(show.start)) { cut_with_chime += 1 } else { cut += 1 }
        continue
      }

      // No chime is cut on its tick, or later that day.
      expect not events.any(
        event => event is :chime_cut(at) and at >= show.start and at / day == show.start / day
      )
      played += 1
      for tick in show.start..min(show.exit + 1, outing.until) {
        rows = show.rows_at(outing.design, tick)
        if rows > 0 { frames.push((tick, rows)) }
      }
    }

    expect show_frames(events) == frames
  }

  expect played > 200 and cut > 50 and cut_with_chime > 5
}

// The shows are moved below the screen, where they have no price, but the watch still wakes for
// them.
test "shows that take no energy change nothing else" (seed: u32) {
  set_time_limit(120s)
  var outing = outing_with_shows(seed, 6000), without = copy outing
  without.design.scripts.retain(script => script.showtime is not :featured(_))
  for edit script in outing.design.scripts {
    if script.showtime is not :featured(_) { continue }
    for edit pose in script.poses { pose.y = 6 }
  }

  expect_same_events(
    outing.events().filter(event => event is not :show_cut(_, _)),
    without.events(),
  )
}

test "nothing is cut on the sure allowance, even with the wrist stuck up" (
  seed: u32,
  is_stuck: Bool,
) {
  set_time_limit(120s)
  var outing = Outing { ..outing_with_shows(seed, 20_000), account: none }
  outing.from -= outing.from % day
  outing.power.allowance = Int(face_of(outing.design).sure_allowance(outing.power.costs))
  if is_stuck { outing.raises = [Raise { at: outing.from, ticks: 2 * day }] }
  expect not outing.events().any(event => event is :chime_cut(_) | :show_cut(_, _))
}
