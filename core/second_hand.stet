// When the second hand comes on, how long it stays, and how it's taken off.
part of watch

// A second hand that went any sooner would seem to blink.
const second_hand_hold = 10 * ticks_per_second

// The second hand is only for a wearer who's looking, and only if it can move each second.
fn Works.wants_second_hand(self, tick: Tick, rate: Rate?) -> Bool {
  @face.hands.second is not none
    and @is_watched(tick)
    and rate is some(chosen)
    and chosen.period <= ticks_per_second
    and @can_afford_second_hand()
}

// Whether the second hand has only just come on, and so keeps the rate up to a frame a second.
fn Works.holds_second_hand(self, tick: Tick) -> Bool {
  @today.ledger.has_deposit
    and @second_hand_since is some(since)
    and tick < since + second_hand_hold
    and @is_watched(tick)
    and @can_afford_second_hand()
}

// What's spare covers a full redraw to move it, besides the one to take it off.
fn Works.can_afford_second_hand(self) -> Bool {
  @today.ledger.spare(true) >= @today.ledger.full_frame
}

// Once a glance has had the second hand and has no boost left, free frames mustn't take it to a
// rate that brings the hand back. A stuck wrist would get one hold after another until nothing was
// left.
fn Works.must_not_speed_up(self, tick: Tick, rate: Rate) -> Bool {
  proved require @today.has_reached(tick)

  rate.period <= Rate.every_2s.period
    and @is_watched(tick)
    and @second_hand_since is some(since)
    and since >= @raised.from
    and not @today.has_boost(tick)
}

fn Works.hide_second_hand(edit self, tick: Tick, emit: fn(Output)) {
  proved require @is_paid_to(tick), @today.ledger.has_deposit

  claim @is_paid_to(tick) and not @today.ledger.has_deposit and @leaves_show_as_in(old self)

  next = Showing { ..@shown(), reading: reading_at(tick, false) }
  cost = @draw_reserved(tick, :hide_second_hand, next, emit)
  @today.ledger.spend_deposit(cost)
}
