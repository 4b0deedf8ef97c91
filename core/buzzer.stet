// How a watch plays its chimes, cued or requested. They take turns on its one buzzer.
part of watch

// There's one buzzer, so two chimes at once would strike the wrong hour.
fn Works.is_buzzer_busy(self, tick: Tick) -> Bool { tick < @buzzer_free_at }

// The ledger's account, with what's left of the chime that's playing as this tick begins.
fn Works.account_at(self, tick: Tick) -> Account {
  proved require @buzzer_free_at <= tick + u32.max_value()

  Account { ..@today.ledger.account, buzzer_ticks: u32(max(@buzzer_free_at - tick, 0)) }
}

// Plays the chime that starts in this minute, if there is one. Returns whether one was cut.
fn Works.chime(edit self, tick: Tick, emit: fn(Output)) -> Bool {
  spec minute = minute_of_day(tick)

  proved require tick % 960 == 0,
    @has_kept_time(tick),
    @today.ledger.chimes_owed == chimes_cost(@face, @power, minute)

  claim @is_paid_to(tick) and @leaves_show_as_in(old self)
  claim result == cut_chime called

  // A chime that's due is cut, or else all of its notes sound, as many times over as its cue says.
  claim every chime in @face.chimes {
    if chime.is_due(minute) {
      sound.calls.size
        == if cut_chime called { 0 } else { chime.cue.loops_from(minute) * chime.notes.size }
    }
  }

  claim before sound(at, note, _) {
    any chime in old @face.chimes {
      chime.is_due(minute) and is_nth_note(chime.notes, sound.calls.size, at - tick, note)
    }
  }

  // It never plays over another chime, and has the buzzer until it ends, which is before the next.
  claim before sound(_, _, _) { tick >= old @buzzer_free_at }
  claim every chime in @face.chimes {
    if chime.is_due(minute) and not result {
      @buzzer_free_at == tick + chime.cue.loops_from(minute) * length_of(chime.notes)
    }
  }

  claim if play called { is_over_in_time(@face, tick, @buzzer_free_at - tick) }
  claim play called or @buzzer_free_at == old @buzzer_free_at

  // It's the ledger that decides which.
  claim before Ledger.pay_for_chime(_, _, is_busy) { is_busy == (tick < old @buzzer_free_at) }
  claim before sound(_, _, _) { Ledger.pay_for_chime returned true }
  claim before cut_chime(_, _) { Ledger.pay_for_chime returned false }

  strike = strike_at(@face, minute_of_day(tick)) else return false
  cost = strike.sounding * Int(@power.costs.sound_per_tick)
  if @today.ledger.pay_for_chime(cost, is_buzzer_busy: @is_buzzer_busy(tick)) {
    play(strike.notes(@face.chimes), strike.loops, tick, emit)
    @buzzer_free_at = tick + strike.ticks
    false
  } else {
    cut_chime(tick, emit)
    true
  }
}

// Strikes the hour for a wearer who has asked for it.
fn Works.answer_request(edit self, tick: Tick, emit: fn(Output)) {
  spec minute = minute_of_day(tick)
  spec length = hour_strike(old @face, minute)?.ticks else 0
  spec has_room = tick >= old @buzzer_free_at and is_over_in_time(old @face, tick, length)

  proved require @is_paid_to(tick), @has_performed(tick)

  claim @is_paid_to(tick) and @has_performed(tick) and @leaves_show_as_in(old self)
  claim Works.draw never called
  claim @buzzer_free_at <= max(old @buzzer_free_at, tick + u32.max_value())
  claim play called or @buzzer_free_at == old @buzzer_free_at

  // It's cut, or else all of the hour chime sounds, once for each hour, and has the buzzer till
  // then.
  claim every index in 0..@face.chimes.size {
    chime = @face.chimes[index]
    if answers_requests(@face, index) and cut_chime never called {
      sound.calls.size == chime.cue.loops_from(minute) * chime.notes.size
        and @buzzer_free_at == tick + chime.cue.loops_from(minute) * length_of(chime.notes)
    }
  }

  claim before sound(at, note, _) {
    any index in 0..(old @face.chimes).size {
      answers_requests(old @face, index)
        and is_nth_note((old @face.chimes)[index].notes, sound.calls.size, at - tick, note)
    }
  }

  // It never plays over another chime or into a cued one, and otherwise it's the ledger that
  // decides. A cut is free.
  claim before sound(_, _, _) { has_room and Ledger.pay_for_request returned true }
  claim before cut_chime(at, _) {
    at == tick and (not has_room or Ledger.pay_for_request returned false)
  }

  claim if cut_chime called {
    sound never called
      and @today.ledger.account == old @today.ledger.account
      and @buzzer_free_at == old @buzzer_free_at
  }

  strike = hour_strike(@face, minute_of_day(tick)) else return
  cost = strike.sounding * Int(@power.costs.sound_per_tick)
  is_blocked = @is_buzzer_busy(tick) or runs_into_cue(@face, tick, strike.ticks)
  if not is_blocked and @today.ledger.pay_for_request(cost) {
    play(strike.notes(@face.chimes), strike.loops, tick, emit)
    @buzzer_free_at = tick + strike.ticks
  } else {
    cut_chime(tick, emit)
  }
}

fn play(notes: [Note], loops: u16, from: Tick, emit: fn(Output)) {
  proved require loops * length_of(notes) <= 12 * ticks_per_day

  claim sound.calls.size == loops * notes.size
  claim before sound(at, note, _) { is_nth_note(notes, sound.calls.size, at - from, note) }

  var at: Int = from
  for done in 0..loops {
    invariant sound.calls.size == done * notes.size and at == from + done * length_of(notes)

    for i, note in notes {
      invariant sound.calls.size == done * notes.size + i
      invariant at == from + done * length_of(notes) + length_of(notes[..i])

      sound(at, note, emit)
      at = note.end(at)
    }
  }
}

// Every note and every cut goes out through these, so that claims can name them.
fn sound(at: Int, note: Note, emit: fn(Output)) { emit(:note(at, note)) }
fn cut_chime(at: Tick, emit: fn(Output)) { emit(:chime_cut(at)) }

// Whether this note comes after `count` others, and this many ticks in, as the notes go round.
spec fn is_nth_note(notes: [Note], count: Int, ticks: Int, note: Note) -> Bool {
  if notes.is_empty() or count < 0 { return false }
  (loops, index) = (count / notes.size, count % notes.size)
  note == notes[index] and ticks == loops * length_of(notes) + length_of(notes[..index])
}
