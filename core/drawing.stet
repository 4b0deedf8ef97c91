// How a watch draws a frame and works out what it cost. Each caller pays for its own.
part of watch

fn Works.shown(self) -> Showing {
  proved require @painter.shown is not none

  @painter.shown else never
}

fn reading_at(tick: Tick, has_second: Bool) -> Reading {
  Reading {
    minute: minute_of_day(tick),
    second: if has_second { second_of_minute(tick) } else { none },
  }
}

// Returns the frame, or none if it wasn't drawn because it has too many rows.
fn Works.draw(
  edit self,
  tick: Tick,
  purpose: Purpose,
  next: Showing,
  max_rows: Size,
  emit: fn(Output),
) -> Frame? {
  claim @painter.shown == if result is none { old @painter.shown } else { some(next) }
  claim if result is some(frame) {
    frame.rows_sent <= frame.rows_drawn <= min(max_rows, @face.backdrop.height())
      and frame.energy == frame_cost(@power.costs, frame.rows_drawn, frame.rows_sent)
  } else {
    max_rows < @face.backdrop.height()
  }

  claim if result is some(frame)
      and old @painter.shown is some(before)
      and before.has_same_setting(next) {
    frame.rows_drawn <= count_lit(@face, before, next)
  }

  work = try @painter.paint(@face, next, max_rows, (y, words) => emit(:row(y, words)))
  frame = frame_of(work, tick, purpose, @power.costs)
  if frame.rows_drawn > 0 { emit(:frame(frame)) }
  frame
}

fn frame_of(work: Work, at: Tick, purpose: Purpose, costs: Costs) -> Frame {
  proved require work.rows_sent <= work.rows_drawn <= 65_535

  (rows_drawn, rows_sent) = (work.rows_drawn, work.rows_sent)
  Frame { at, purpose, rows_drawn, rows_sent, energy: frame_cost(costs, rows_drawn, rows_sent) }
}

// Draws a frame that can't be refused, and returns what it cost. Its energy was set aside: a full
// redraw for a new minute or to take the second hand off, and its price for a show's frame.
fn Works.draw_reserved(
  edit self,
  tick: Tick,
  purpose: Purpose,
  next: Showing,
  emit: fn(Output),
) -> Energy {
  claim @painter.shown == next and result <= @today.ledger.full_frame
  claim if old @painter.shown is some(before) and before.has_same_setting(next) {
    result <= price_of_rows(@power.costs, count_lit(@face, before, next))
  }

  cost_of_drawn(@draw(tick, purpose, next, @face.backdrop.height(), emit))
}

// A function that takes a caller's closure can't use claims to rule out a panic, so it leaves that
// to small helpers like this.
fn cost_of_drawn(frame: Frame?) -> Energy {
  proved require frame is not none

  frame?.energy else never
}
