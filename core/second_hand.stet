// When the second hand comes on, how long it stays, and how it's taken off. While it shows, the
// ledger holds a deposit of one full redraw for taking it off.
part of watch

// A second hand that went any sooner would seem to blink.
const second_hand_hold = 10 * ticks_per_second

fn Works.shows_second_hand(self) -> Bool { @painter.shown?.reading.second is not none }

// The second hand is only for a wearer who's looking, and only if it can move each second.
fn Works.wants_second_hand(self, tick: Tick, rate: Rate?) -> Bool {
  @face.hands.second is not none
    and @is_watched(tick)
    and rate is some(chosen)
    and chosen.period <= ticks_per_second
    and @can_afford_second_hand()
}

// The second hand is wanted, so if it isn't on the screen yet, its hold starts now.
fn Works.start_hold_if_hidden(edit self, tick: Tick) {
  proved require @power.watched.period <= 16

  if not @shows_second_hand() { @second_hand_since = tick }
}

// Whether the second hand has only just come on, and so keeps the rate up to a frame a second.
fn Works.holds_second_hand(self, tick: Tick) -> Bool {
  @shows_second_hand()
    and @second_hand_since is some(since)
    and tick < since + second_hand_hold
    and @is_watched(tick)
    and @can_afford_second_hand()
}

// What's spare covers a full redraw to move it, besides the one to take it off.
fn Works.can_afford_second_hand(self) -> Bool {
  @today.ledger.spare(true) >= @today.ledger.full_frame
}

// Once a glance has had the second hand and has no boost left, free frames mustn't take it to a
// rate that brings the hand back. A stuck wrist would get one hold after another until nothing was
// left.
fn Works.must_not_speed_up(self, tick: Tick, rate: Rate) -> Bool {
  proved require @today.has_reached(tick)

  rate.period <= Rate.every_2s.period
    and @is_watched(tick)
    and @second_hand_since is some(since)
    and since >= @raised.from
    and not @today.has_boost(tick)
}

// Returns whether the second hand stays on in a new minute's frame, which takes a deposit in
// today's ledger. At midnight the hand may be showing, but its deposit was yesterday's, so it comes
// off.
fn Works.renew_second_hand(edit self, tick: Tick) -> Bool {
  // If the wrist has just fallen, that frame takes it off too, which frees its deposit.
  if @today.ledger.has_deposit and not @is_watched(tick) { @today.ledger.spend_deposit(0) }
  @today.ledger.has_deposit
}

// A second hand that's stopped would show the wrong time.
fn Works.must_hide_second_hand(self, tick: Tick, wants_second: Bool) -> Bool {
  @painter.shown?.reading.second is some(second)
    and not (wants_second and second == second_of_minute(tick))
}

fn Works.hide_second_hand(edit self, tick: Tick, emit: fn(Output)) {
  proved require @is_paid_to(tick), @today.ledger.has_deposit

  claim @is_paid_to(tick) and not @today.ledger.has_deposit and @leaves_show_as_in(old self)

  next = Showing { ..@shown(), reading: reading_at(tick, false) }
  cost = @draw_reserved(tick, :hide_second_hand, next, emit)
  @today.ledger.spend_deposit(cost)
}
