// Watches a random face's screen, buzzer and battery at every tick, without the plain watch.
import ./bitmap { Bitmap }
import ./chime { Chime, Note }
import ./cue { Cue }
import ./energy { Account, Costs }
import ./outing { timekeeping_after, timekeeping_from }
import ./outputs { is_animation }
import ./pace { Rate }
import ./plain_face { Design, face_of, full_redraw, is_start, loops_of, random_design }
import ./watch { Frame, Output, Power, Watch }

const midnight = 1_382_400
const width = 66
const height = 6

type Cost = u32 where it <= 50
type Surplus = Int where 0 <= it <= 24
type Offset = Int where 0 <= it <= 3000
type Short = Int where 0 <= it <= 400

// What someone would know from watching the screen and the buzzer, with a meter on the battery.
type Observer {
  costs: Costs,
  screen: Bitmap = Bitmap.blank(width, height),
  rows: Int = 0,
  has_changed: Bool = false,
  scenes_at: Int,
  has_second: Bool = false,
  sounding: Int = 0,
  spent: Int = 0,  // Today, apart from sleep.
  days: List<(Account, Int)> = [],
}

fn Observer.receive(edit self, output: Output) {
  match output {
    :row(y, words) => {
      _ = @screen.store_row(y, words)
      @rows += 1
    }
    :frame(frame) => @receive_frame(frame)
    :note(_, note) => if note.hertz > 0 {
      @sounding += note.ticks
      @spent += note.ticks * @costs.sound_per_tick
    }
    :chime_cut(_) | :show_cut(_, _) => {}
    :day_ended(account) => @days.push((account, replace(edit @spent, 0)))
  }
}

fn Observer.receive_frame(edit self, frame: Frame) {
  expect frame.rows_sent == @rows
  @spent += @costs.frame + frame.rows_drawn * @costs.draw_row + @rows * @costs.send_row
  @rows = 0
  @has_changed = true
  if is_animation(frame) { @scenes_at = frame.at }
}

// The hands have to be right at this tick. The second hand may be missing, but not wrong.
fn Observer.expect_picture(edit self, design: Design, tick: Int) {
  if not replace(edit @has_changed, false) and tick % 16 != 0 { return }
  if @screen != full_redraw(design, tick, @has_second, @scenes_at) {
    @has_second = not @has_second
    expect @screen == full_redraw(design, tick, @has_second, @scenes_at)
  }
}

// Many of these run through midnight, and start the new day with almost nothing to spare.
test "the picture is right, chimes are whole, and the meter agrees with the account" (
  seed: u16,
  prices: [Cost; 5],
  surplus: Surplus,
  watched: Rate,
  unwatched: Rate?,
  offset: Offset,
  glances: List<(Offset, Short)>,
) {
  set_time_limit(120s)
  [sleep_per_tick, frame, draw_row, send_row, sound_per_tick] = prices
  costs = Costs { sleep_per_tick, frame, draw_row, send_row, sound_per_tick }
  cue = Cue { first: 1439, last: 2, interval: 1, loops: :hour_count }
  chime = Chime { notes: [Note { hertz: 440, ticks: 3 }, Note { hertz: 0, ticks: 1 }], cue }
  design = Design { ..random_design(seed, width, height), chimes: [chime] }
  allowance = timekeeping_from(design, costs, 0) + (1 << surplus) - 1
  start = midnight - 2000 + offset
  var watch = Watch(face_of(design), Power { allowance, costs, watched, unwatched }, start)
  var observer = Observer { costs, scenes_at: start }
  for tick in start..start + 3000 {
    for (at, ticks) in glances {
      if start + at == tick { watch.raise_wrist(u32(ticks)) }
    }

    watch.run_until(tick + 1, output => observer.receive(output))
    observer.expect_picture(design, tick)

    minute = tick / 960 % 1440
    sounding = replace(edit observer.sounding, 0)
    expect sounding == 0
      or (tick % 960 == 0 and is_start(cue, minute) and sounding == 3 * loops_of(cue, minute))

    slept = tick + 1 - max(start, tick - tick % midnight)
    expect watch.account().spent() == observer.spent + slept * sleep_per_tick
    expect watch.account().left() >= timekeeping_after(design, costs, tick)
  }

  expect observer.days.size == Int(start < midnight)
  for (account, spent) in observer.days {
    expect account.spent() == spent + (midnight - start) * sleep_per_tick
    expect account.spent() <= allowance
  }
}
