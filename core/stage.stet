// How a watch plays its shows. Their frames are paid for in advance, so nothing here depends on the
// wrist or the rate, or changes what the rate is chosen from, apart from the energy that's left.
part of watch

// The show under way, with the tick of its entrance and the step that's due next.
type Playing { scene: Size, start: Tick, step: Step }

fn Playing.due(self) -> Size { @start + @step.at }

// Decides whether the show that starts in this minute plays, if there is one.
fn Works.start_show(edit self, tick: Tick, is_chime_cut: Bool, emit: fn(Output)) {
  show = show_at(@face, minute_of_day(tick)) else return
  if @today.ledger.reserve_show(show.load.price(@power.costs), is_chime_cut) {
    @playing = Playing { scene: show.scene, start: tick, step: Step { ticks: show.ticks } }
  } else {
    emit(:show_cut(tick, show.scene))
  }
}

// Draws the show's frame for this tick, if it has one, and leaves all else where it is.
fn Works.perform(edit self, tick: Tick, emit: fn(Output)) {
  playing = @playing else return
  if tick != playing.due() { return }

  cost = @draw_reserved(tick, :show, Showing { ..@shown(), spotlight: playing.spotlight() }, emit)
  @today.ledger.pay_for_show_frame(cost, playing.price(@face, @power.costs))
  @playing = playing.after_step(@face)
}

// What the step that's due puts on the stage.
fn Playing.spotlight(self) -> Spotlight? {
  if @step.at < @step.ticks { Spotlight { scene: @scene, played: @step.at } } else { none }
}

fn Playing.price(self, face: Face, costs: Costs) -> Energy {
  proved require @scene < face.scenes.size

  rows = @step.rows(face.scenes[@scene], face.backdrop.height())
  frame_cost(costs, rows, rows)
}

fn Playing.after_step(self, face: Face) -> Playing? {
  proved require @scene < face.scenes.size

  Playing { ..self, step: try @step.next(face.scenes[@scene]) }
}
