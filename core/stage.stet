// How a watch plays its shows. Their frames are paid for in advance, so nothing here depends on the
// wrist or the rate, or changes what the rate is chosen from, apart from the energy that's left.
part of watch

// The show under way, with the tick of its entrance and the step that's due next.
type Playing { scene: Size, start: Tick, step: Step }

fn Playing.due(self) -> Size { @start + @step.at }

// It's all of a show that its scene's cue calls for, and no other starts until after its exit.
spec fn Playing.is_in_program(self, face: Face) -> Bool {
  entrance = @start % 1_382_400
  @scene < face.scenes.size
    and entrance % 960 == 0
    and @step.ticks == show_length(face.scenes[@scene], entrance / 960)
    and entrance + @step.ticks < 1_382_400
    and has_no_entrance(face, entrance, entrance + @step.ticks)
}

// The screen is as the show's last step left it, and the ledger holds the prices of all the rest.
// With no show under way, no featured scene is seen.
spec fn Works.is_staged(self) -> Bool {
  lit = @painter.shown?.spotlight
  playing = @playing else return lit is none and @today.ledger.show_reserve == 0
  playing.is_in_program(@face)
    and @today.ledger.show_reserve
      == price_from(playing.step, @face.scenes[playing.scene], @face.backdrop.area(), @power.costs)
    and if lit is some(spotlight) {
      spotlight.scene == playing.scene and spotlight.played == playing.step.previous
    } else {
      playing.step.previous == -1
    }
}

// Any show under way is in this tick's pose.
spec fn Works.is_posed_for(self, tick: Int) -> Bool {
  @is_staged()
    and if @playing is some(playing) {
      playing.step.previous <= tick - playing.start < playing.step.at
        and playing.step.skips_no_pose(@face.scenes[playing.scene])
    }
}

// The ledger also owes the shows of just the minutes after this tick's.
spec fn Works.has_performed(self, tick: Int) -> Bool {
  tick >= 0
    and @is_posed_for(tick)
    and @today.ledger.shows_owed == price_of_shows_from(@face, @power.costs, tick / 960 % 1440 + 1)
}

// The show that was under way still is, unless its exit was due by this tick.
spec fn Works.carries_on(self, before: Playing?, tick: Int) -> Bool {
  if before is some(show) and tick < show.start + show.step.ticks {
    @playing?.scene == show.scene
      and @playing?.start == show.start
      and @playing?.step.ticks == show.step.ticks
  }
}

// Nothing has moved a show, or touched what's set aside for one.
spec fn Works.leaves_show_as_in(self, before: Works) -> Bool {
  @playing == before.playing
    and @painter.shown?.spotlight == before.painter.shown?.spotlight
    and @today.ledger.show_reserve == before.today.ledger.show_reserve
    and @today.ledger.shows_owed == before.today.ledger.shows_owed
}

// Decides whether the show that starts in this minute plays, if there is one.
fn Works.start_show(edit self, tick: Tick, is_chime_cut: Bool, emit: fn(Output)) {
  spec minute = minute_of_day(tick)

  proved require tick % 960 == 0, @is_paid_to(tick), @is_posed_for(tick - 1)
  proved require @today.ledger.shows_owed == price_of_shows_from(@face, @power.costs, minute)

  claim @is_paid_to(tick) and @is_staged()
  claim @today.ledger.shows_owed == price_of_shows_from(@face, @power.costs, minute + 1)
  claim @playing == old @playing
    or (old @playing is none
      and @playing is some(playing)
      and playing.start == tick
      and playing.step.at == 0
      and not is_chime_cut)

  // A show that's due plays unless it's reported as cut, and it's the ledger that decides which.
  claim every index in 0..@face.scenes.size {
    if show_length(@face.scenes[index], minute) > 0 {
      if cut_show called {
        @playing is none
      } else {
        @playing?.scene == index and @playing?.start == tick
      }
    }
  }

  claim before cut_show(_, _, _) { Ledger.reserve_show returned false }

  show = show_at(@face, minute_of_day(tick)) else return
  if @today.ledger.reserve_show(show.load.price(@power.costs), is_chime_cut) {
    @playing = Playing { scene: show.scene, start: tick, step: Step { ticks: show.ticks } }
  } else {
    cut_show(tick, show.scene, emit)
  }
}

fn cut_show(at: Tick, scene: Size, emit: fn(Output)) { emit(:show_cut(at, scene)) }

// Draws the show's frame for this tick, if it has one, and leaves all else where it is.
fn Works.perform(edit self, tick: Tick, emit: fn(Output)) {
  proved require @is_paid_to(tick), @is_staged()
  proved require @today.ledger.shows_owed
    == price_of_shows_from(@face, @power.costs, tick / 960 % 1440 + 1)
  proved require @playing?.due() == tick or @has_performed(tick)

  claim @is_paid_to(tick) and @has_performed(tick)
  claim @shown().has_same_setting((old self).shown())
  claim @carries_on(old @playing, tick)
  claim Works.answer_request never called and @buzzer_free_at == old @buzzer_free_at

  playing = @playing else return
  if tick != playing.due() { return }

  cost = @draw_reserved(tick, :show, Showing { ..@shown(), spotlight: playing.spotlight() }, emit)
  @today.ledger.pay_for_show_frame(cost, playing.price(@face, @power.costs))
  @playing = playing.after_step(@face)
}

// What the step that's due puts on the stage.
fn Playing.spotlight(self) -> Spotlight? {
  if @step.at < @step.ticks { Spotlight { scene: @scene, played: @step.at } } else { none }
}

fn Playing.price(self, face: Face, costs: Costs) -> Energy {
  proved require @scene < face.scenes.size

  price_of_rows(costs, @step.rows(face.scenes[@scene], face.backdrop.area()))
}

fn Playing.after_step(self, face: Face) -> Playing? {
  proved require @scene < face.scenes.size

  Playing { ..self, step: try @step.next(face.scenes[@scene]) }
}
