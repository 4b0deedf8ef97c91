// A plain version of the day's shows and their prices, which looks at every tick of each.
import ./energy { Costs }
import ./plain_face { Design, is_start, loops_of, pose_index, scripted_pose }

const day = 1_382_400

pub data PlainShow { scene: Int, start: Int, exit: Int }

// Those that start from this tick until midnight, in order.
pub fn shows_from(design: Design, tick: Int) -> List<PlainShow> {
  var shows = List<PlainShow>()
  for scene, script in design.scripts {
    :featured(cue) = script.showtime else continue
    for start in tick.round_up(960)..(tick / day + 1) * day by 960 {
      minute = start / 960 % 1440
      if not is_start(cue, minute) { continue }
      ticks = loops_of(cue, minute) * script.poses.sum(pose => Int(pose.ticks))
      if ticks > 0 { shows.push(PlainShow { scene, start, exit: start + ticks }) }
    }
  }

  shows.sorted_by(show => show.start)
}

pub fn has_clash(design: Design) -> Bool {
  shows = shows_from(design, 0)
  for i, show in shows {
    if show.exit >= (shows.get(i + 1)?.start else day) { return true }
  }

  false
}

// The rows that are level with the old or the new sprite, if the pose changes at this tick. A
// sprite with no column on the screen doesn't count.
pub fn PlainShow.rows_at(self, design: Design, tick: Int) -> Int {
  script = design.scripts[@scene]
  if pose_index(script, tick - 1) == pose_index(script, tick) { return 0 }
  poses = [tick - 1, tick].filter_map(at => scripted_pose(script, at)).filter(pose => {
    pose.x < design.backdrop.width() and pose.x + script.sprites[pose.sprite].width() > 0
  })

  List.filled_by(design.backdrop.height(), y => y).count(y => {
    poses.any(pose => pose.y <= y < pose.y + script.sprites[pose.sprite].height())
  })
}

pub fn PlainShow.price(self, design: Design, costs: Costs) -> Int {
  var price = 0
  for at in @start..=@exit { price += frame_price(costs, @rows_at(design, at)) }
  price
}

pub fn frame_price(costs: Costs, rows: Int) -> Int {
  if rows == 0 { 0 } else { costs.frame + rows * costs.draw_row + rows * costs.send_row }
}

pub fn prices_from(design: Design, costs: Costs, tick: Int) -> Int {
  shows_from(design, tick).sum(show => show.price(design, costs))
}
